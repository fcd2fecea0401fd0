/* The words' height is fixed, so that the lagoon doesn't move under the pointer as they change. */
footer {
  --words-height: 4rem;
  --headline-size: 1.05rem;
  --detail-size: 1em;

  display: flex;
  flex: none;
  align-items: center;
  gap: 0.25rem 1rem;
}

.words {
  display: grid;
  flex: 1;
  align-content: safe center;
  height: var(--words-height);
  overflow-y: auto;
  line-height: 1.3;
}

p { margin: 0 }

#headline {
  font-size: calc(var(--headline-size) * var(--scale));
  font-weight: 600;
}

#detail {
  font-size: calc(var(--detail-size) * var(--scale));
  color: var(--muted-foreground);
}

.buttons {
  display: flex;
  gap: 0.4rem;
}

@media (max-width: 58rem), (orientation: landscape) and (max-height: 34rem) {
  footer { --words-height: 5.25rem; --headline-size: 0.85rem; --detail-size: 0.75rem }
}

@media (max-width: 42rem) {
  footer { flex-direction: column; align-items: stretch }
  .words { flex: none; align-content: start }
  .buttons { justify-content: end }
  .primary { flex: 1 }
}

/* The column beside the lagoon has room for the buttons, but not for the words too. */
@media (orientation: landscape) and (max-height: 34rem) {
  footer { display: contents; --words-height: clamp(4.25rem, 9.25rem - 10vw, 5.25rem) }
  .words { grid-area: 4 / 1; align-content: start }
  .buttons { grid-area: 3 / 2 / 5; align-self: end; flex-wrap: wrap }
  .buttons button { flex: 1 }
  .buttons .primary { flex-basis: 100% }
}
