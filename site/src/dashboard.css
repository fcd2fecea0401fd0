.dashboard {
  display: grid;
  grid-template-columns: 1fr auto 1fr;
  align-items: center;
  gap: 0.3rem 1rem;
}

.standing {
  display: grid;
  margin: 0;
  color: var(--muted-foreground);
  white-space: nowrap;
}

.standing strong { font: 700 1.2rem var(--font-heading) }
.player strong { color: var(--player) }
.rival strong { color: var(--rival) }
.rival { text-align: end }

ol {
  display: flex;
  gap: 0.5rem;
  height: 3.5rem;
  margin: 0;
  padding: 0;
}

li {
  display: flex;
  align-items: center;
  gap: 0.6rem;
  width: 12rem;
  margin: 0;
  padding: 0 0.7rem;
  border-radius: 14px;
  background: var(--card);
  line-height: 1.3;
  white-space: nowrap;
}

li:first-child {
  background: var(--card-highlight);
  box-shadow: inset 0 0 0 1.5px #8fdcf5;
}

.push { font-variant-numeric: tabular-nums }

.vane, .mist {
  display: grid;
  flex: none;
  place-items: center;
  width: 1.6em;
  height: 1.6em;
  border-radius: 50%;
  color: var(--background);
  font-size: 1.35rem;
}

.force-light { background: #a9c4d4 }
.force-breeze { background: #62e0ee }
.force-gale { background: #ff8f9c }
.mist { color: var(--muted-foreground) }

/* The lagoon stands on end, so the vanes turn with it. */
@media (orientation: portrait) {
  .vane { transform: rotate(-90deg) }
}

@media (max-width: 58rem) {
  li { width: 7.8rem; gap: 0.3rem; padding: 0 0.35rem; font-size: 0.7rem }
  small { font-size: inherit }
  ol { height: 2.6rem; gap: 0.25rem }
  .vane, .mist { font-size: 0.85rem }
  .standing { font-size: 0.75rem; line-height: 1.2 }
  .standing strong { font-size: 0.95rem }
}

@media (max-width: 42rem) {
  .dashboard { grid-template-columns: 1fr 1fr }
  ol { grid-area: 2 / 1 / 3 / 3 }
  li { flex: 1; width: 0; font-size: min(0.8rem, 2.7vw) }
  .vane, .mist { font-size: 1.2em }
}

@media (orientation: landscape) and (max-height: 34rem) {
  .dashboard { grid-template-columns: 1fr 1fr; column-gap: 0 }
  .standing { font-size: 0.7rem }
  ol { grid-area: 2 / 1 / 3 / 3; flex-direction: column; height: 5.6rem }
  li { flex: none; width: auto; height: 1.7rem; font-size: 0.7rem }
  li > div { display: flex; flex: 1; justify-content: space-between }
  .vane, .mist { font-size: 0.8rem }
}
