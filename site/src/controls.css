.controls {
  grid-area: controls;
  display: flex;
  flex-wrap: wrap;
  align-items: center;
  gap: 0.5rem;
  padding: 0.55rem 1rem;
  border-top: 1px solid var(--rule);
}

.today { display: grid; flex: 1 0 14.5rem; margin: 0; line-height: 1.25; }
.today span { font-size: 0.85rem; color: var(--muted-foreground); }
