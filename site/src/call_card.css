/* The card keeps its height from one call to the next, so the list below it doesn't jump. */
.call {
  display: flex;
  flex: none;
  flex-direction: column;
  gap: 0.5rem;
  min-height: 19rem;
  padding: 0.9rem 1.1rem 0.7rem;
  border-block: 1px solid var(--rule);
  background: white;
  outline: none;
}

h2 { margin: 0; font-size: 1.25rem; line-height: 1.25; color: var(--red); }
p { margin: 0; }
.date, small { font-size: 0.8rem; color: var(--muted-foreground); }

blockquote {
  display: grid;
  gap: 0.45rem;
  margin: 0.65rem 0 0;
  padding: 0;
  border: 0;
  color: inherit;
  font: 1rem/1.25 Georgia, "Times New Roman", serif;
}

.not-yet { margin-top: 0.65rem; }
.sky { display: flex; gap: 0.45rem; font-style: italic; color: #2d56a8; }
.sky :global(svg) { flex: none; margin-top: 0.1rem; }

footer { display: flex; align-items: center; gap: 0.3rem; margin-top: auto; }
footer > :last-child { margin-left: auto; }

@media (max-width: 760px) {
  .call { min-height: 17.5rem; }
}
