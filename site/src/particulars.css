.particulars {
  display: grid;
  grid-area: particulars;
  grid-template-columns: 100%;
  align-content: start;
  gap: 0.8rem;
}

label { gap: 0.2rem; margin: 0 }
label span { color: var(--muted-foreground) }
input, select { width: 100%; min-width: 0 }

ol {
  display: grid;
  gap: 0.35rem;
  margin: 0;
  padding: 0;
}

li {
  display: flex;
  align-items: center;
  gap: 0.5rem;
  margin: 0;
  padding: 0.3rem 0.6rem;
  border-radius: 12px;
  background: var(--card);
  white-space: nowrap;
}

@media (max-width: 58rem), (max-height: 40rem), (orientation: portrait) {
  .particulars { gap: 0.3rem 0.5rem }
  label { display: flex; flex-flow: row nowrap; align-items: center; gap: 0.4rem }
  label span { flex: none; font-size: 0.75rem }
  input, select { height: 2.25rem; min-height: 0; padding-block: 0; padding-inline-start: 0.4rem }
  input { padding-inline-end: 0.2rem }
  ol { grid-template-columns: repeat(3, minmax(0, 1fr)); gap: 0.25rem }
  li { justify-content: center; gap: 0.3rem; padding: 0.25rem 0; font-size: 0.75rem }
  small { display: none }
}

@media (orientation: landscape) and ((max-width: 58rem) or (max-height: 40rem)) {
  label span { width: 3rem }
  li { flex-direction: column; gap: 0.1rem }
}

/* The winds keep their room while there's no number, so that the draft above them stays put. */
@media (orientation: portrait) {
  .particulars { grid-template-columns: 6fr 5fr }
  .name, ol { grid-column: span 2 }
  ol { height: 1.9rem }
  li { padding: 0 }
  li :global(.vane) { font-size: 0.85rem }
}
