/* The height is fixed, so that the lagoon doesn't move under the pointer as the words change. */
footer {
  display: flex;
  flex: none;
  align-items: center;
  gap: 0.25rem 1rem;
  height: 3.4rem;
}

.words {
  flex: 1;
  line-height: 1.3;
}

p { margin: 0 }

#headline {
  font-size: 1.05rem;
  font-weight: 600;
}

#detail { color: var(--muted-foreground) }

.buttons {
  display: flex;
  gap: 0.4rem;
}

@media (max-width: 58rem) {
  #headline { font-size: 0.85rem }
  #detail { font-size: 0.75rem }
}

@media (max-width: 42rem) {
  footer { flex-direction: column; align-items: stretch; height: 7rem }
  .words { min-height: 0; overflow-y: auto }
  .buttons { justify-content: end }
  .primary { flex: 1 }
}

@media (orientation: landscape) and (max-height: 34rem) {
  footer { flex-direction: column; align-items: stretch; height: auto }
  .words { min-height: 0; overflow-y: auto }
  .buttons { flex-wrap: wrap }
  .buttons button { flex: 1 }
  .buttons .primary { flex-basis: 100% }
}
