section {
  position: absolute;
  left: 12%;
  display: grid;
  justify-items: center;
  gap: 0.9rem;
  width: min(24rem, 94%);
  padding: 1.5rem;
  border-radius: 20px;
  background: #0b2440;
  box-shadow: 0 0 0 2px var(--winner), 0 1rem 3rem #000a;
  text-align: center;
  text-wrap: balance;
  font-size: 1rem;
}

.won { --winner: var(--player) }
.lost { --winner: var(--rival) }
.tied { --winner: white }

h2, p { margin: 0 }

h2 {
  font: 700 2rem var(--font-heading);
  color: var(--winner);
}

@media (orientation: portrait) {
  section { left: auto; bottom: 4% }
}

@media (prefers-reduced-motion: no-preference) {
  section { animation: surface 0.45s cubic-bezier(0.3, 1.5, 0.6, 1) }
}

@keyframes surface {
  from { scale: 0.7; opacity: 0 }
}
