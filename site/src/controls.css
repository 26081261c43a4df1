.controls {
  grid-area: controls;
  display: flex;
  flex-wrap: wrap;
  align-items: center;
  gap: 0.5rem;
  padding: 0.55rem 1rem;
  border-top: 1px solid var(--rule);
}

.today { display: grid; flex: 1 0 14.5rem; margin: 0; line-height: 1.25; }
.today span { font-size: 0.85rem; color: var(--muted-foreground); }

@media (max-width: 1320px) {
  .take-back .optional { display: none; }
}

@media (max-width: 980px) {
  .controls { gap: 0.35rem 0.25rem; padding: 0.4rem 0.6rem; }
  .controls > button:not(.icon) { flex: 1 0 2rem; max-width: 2.4rem; padding-inline: 0; }
  .segmented { flex: 1; }
  .segmented button { flex: 1; padding-inline: 0.2rem; }
  .today { display: flex; flex-basis: 100%; justify-content: space-between; font-size: 0.85rem; }
  .optional { display: none; }
}
