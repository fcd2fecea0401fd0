.help { width: min(50rem, 94vw); max-width: none }

.lessons {
  display: grid;
  grid-template-columns: repeat(auto-fill, minmax(min(18rem, 100%), 1fr));
  gap: 1rem 1.4rem;
}

canvas {
  width: 100%;
  aspect-ratio: 9.6 / 4.6;
  border-radius: 12px;
  background: #0a3f61;
}

h3 { margin: 0.3rem 0 0.1rem }
article p { margin: 0; color: var(--muted-foreground) }
.lessons + h3 { margin-top: 1.2rem }
