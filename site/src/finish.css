/* The food lies in the lagoon's last third, so the card keeps to the two thirds before that. */
section {
  position: absolute;
  left: clamp(1%, 62% - 24rem, 12%);
  display: grid;
  justify-items: center;
  gap: 0.9rem;
  width: min(24rem, 61%);
  padding: 1.5rem;
  border-radius: 20px;
  background: #0b2440;
  box-shadow: 0 0 0 2px var(--winner), 0 1rem 3rem #000a;
  text-align: center;
  text-wrap: balance;
  font-size: 1rem;
}

.won { --winner: var(--player) }
.lost { --winner: var(--rival) }
.tied { --winner: white }

h2, p { margin: 0 }

h2 {
  font: 700 2rem var(--font-heading);
  color: var(--winner);
}

@media (orientation: portrait) {
  section { left: auto; bottom: 4%; width: min(24rem, 94%) }
}

@container (max-width: 40rem) or (max-height: 24rem) {
  section {
    gap: 0.5rem;
    padding: 0.75rem 0.5rem;
    box-shadow: 0 0 0 2px var(--winner);
    font-size: 0.85rem;
  }

  h2 { font-size: 1.3rem }
  .row { justify-content: center; gap: 0.4rem }
}

@media (prefers-reduced-motion: no-preference) {
  section { animation: surface 0.45s cubic-bezier(0.3, 1.5, 0.6, 1) }
}

@keyframes surface {
  from { scale: 0.7; opacity: 0 }
}
