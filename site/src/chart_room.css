/* The room fills the window. Only the window sizes its rows, so the draft never moves under a brush. */
.room {
  --side: clamp(14rem, 22vw, 19rem);

  display: grid;
  grid-template:
    "header header" auto
    "easel particulars" minmax(10rem, 1fr)
    "brushes orders" auto
    "verdict orders" 2.75rem
    / minmax(0, 1fr) var(--side);
  gap: 0.6rem 1.25rem;
  width: 100vw;
  max-width: none;
  height: 100dvh;
  max-height: none;
  margin: 0;
  padding: 0.6rem 1rem;
  border: 0;
  border-radius: 0;
  background: var(--background);
}

.room > :global(*) { margin: 0 }

header {
  display: flex;
  grid-area: header;
  align-items: center;
  gap: 0.25rem;
}

h2 {
  flex: 1;
  margin: 0;
  color: var(--player);
  font: 700 1.5rem var(--font-heading);
  white-space: nowrap;
}

.brushes {
  display: grid;
  grid-area: brushes;
  grid-auto-columns: minmax(0, 6.5rem);
  grid-auto-flow: column;
  justify-content: center;
  gap: 0.35rem;
}

.brushes button {
  display: flex;
  flex-direction: column;
  align-items: center;
  justify-content: start;
  gap: 0.15rem;
  min-width: 0;
  min-height: 0;
  padding: 0.4rem 0.1rem;
  border-radius: 12px;
  background: var(--card);
  font-size: 0.8rem;
  line-height: 1.1;
  text-align: center;
  white-space: normal;
}

.brushes button:hover { background: var(--card-highlight) }

.brushes button[aria-pressed="true"] {
  background: var(--card-highlight);
  box-shadow: inset 0 0 0 2px var(--player);
}

.brushes canvas { flex: none; width: 2.25rem; height: 2.25rem }

.verdict {
  display: flex;
  grid-area: verdict;
  align-items: center;
  justify-content: center;
  gap: 0.6rem;
}

.verdict p {
  margin: 0;
  color: var(--muted-foreground);
  font-size: 1.05rem;
  font-weight: 600;
  line-height: 1.15;
}

.verdict .fault { color: #ff9aa8 }
.verdict input { flex: 1; width: 0; max-width: 36rem; height: 2.25rem; min-height: 0 }

.orders {
  display: flex;
  grid-area: orders;
  flex-wrap: wrap;
  align-content: end;
  gap: 0.4rem;
}

.orders button { flex: 1 }
.orders .primary { flex-basis: 100% }

@media (max-width: 58rem), (max-height: 34rem) {
  .room { gap: 0.3rem 0.6rem; padding: 0.3rem 0.5rem }
  h2 { font-size: 1.15rem }
  header button { min-height: 2.25rem; padding-inline: 0.5rem }
  .brushes { gap: 0.2rem }
  .brushes button { padding-block: 0.2rem; border-radius: 9px; font-size: 0.65rem }
  .brushes canvas { width: 1.6rem; height: 1.6rem }
  .verdict p { font-size: 0.85rem }
}

/* The draft stands on end, with the brushes beside it. */
@media (orientation: portrait) {
  .room {
    grid-template:
      "header header" auto
      "easel brushes" minmax(18rem, 1fr)
      "verdict verdict" 2.25rem
      "particulars particulars" auto
      "orders orders" auto
      / minmax(0, 1fr) clamp(7rem, 24vw, 11rem);
  }

  .brushes { grid-template: repeat(9, minmax(0, 3.5rem)) / 100%; align-content: center }

  .brushes button {
    flex-direction: row;
    gap: 0.4rem;
    padding: 0 0.4rem;
    font-size: 0.8rem;
    text-align: start;
  }

  .orders .primary { flex-basis: 0 }
}

@media (max-width: 26rem) {
  .roomy { position: absolute; opacity: 0; font-size: 0 }
}
