.particulars {
  display: grid;
  grid-area: particulars;
  grid-template:
    "name name" auto
    "rival rival" auto
    "weather fog" auto
    "winds winds" auto
    / minmax(0, 1fr) auto;
  align-content: start;
  gap: 0.8rem;
}

label { gap: 0.2rem; margin: 0 }
label span { color: var(--muted-foreground) }
input:not([type="checkbox"]), select { width: 100%; min-width: 0 }

.name { grid-area: name }
.rival { grid-area: rival }
.weather { grid-area: weather }
.fog { grid-area: fog; align-items: center; align-self: end; gap: 0.4rem; height: 2rem }
.fog input { margin: 0 }

ol {
  display: grid;
  grid-area: winds;
  gap: 0.35rem;
  margin: 0;
  padding: 0;
}

li {
  display: flex;
  align-items: center;
  gap: 0.5rem;
  margin: 0;
  padding: 0.3rem 0.6rem;
  border-radius: 12px;
  background: var(--card);
  white-space: nowrap;
}

@media (max-width: 58rem), (max-height: 40rem), (orientation: portrait) {
  .particulars { gap: 0.3rem 0.5rem }
  label { display: flex; flex-flow: row nowrap; align-items: center; gap: 0.4rem }
  label span { flex: none; font-size: 0.75rem }

  input:not([type="checkbox"]), select {
    height: 2.25rem;
    min-height: 0;
    padding-block: 0;
    padding-inline-start: 0.4rem;
  }

  input:not([type="checkbox"]) { padding-inline-end: 0.2rem }
  .fog { align-self: stretch; gap: 0.25rem; height: auto }
  ol { grid-template-columns: repeat(3, minmax(0, 1fr)); gap: 0.25rem }
  li { justify-content: center; gap: 0.3rem; padding: 0.25rem 0; font-size: 0.75rem }
  small { display: none }
}

@media (orientation: landscape) and ((max-width: 58rem) or (max-height: 40rem)) {
  label:not(.fog) span { width: 3rem }
  li { flex-direction: column; gap: 0.1rem }
}

/* The winds keep their room while there's no number, so that the draft above them stays put. */
@media (orientation: portrait) {
  .particulars {
    grid-template:
      "name name name" auto
      "rival weather weather" auto
      "winds winds fog" auto
      / 53% minmax(0, 1fr) auto;
  }

  ol { height: 1.9rem }
  li { padding: 0 }
  li :global(.vane) { font-size: 0.85rem }
}
