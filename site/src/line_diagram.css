.diagram { flex: 1 0 9rem; padding-block: 0.6rem; overflow-y: auto; }
ol { margin: 0; padding: 0; list-style: none; }
li { margin: 0; }

button, p {
  position: relative;
  display: flex;
  align-items: center;
  gap: 0.45rem;
  width: 100%;
  min-height: 2rem;
  margin: 0;
  padding: 0 1rem 0 2.8rem;
  border-radius: 0;
  outline-offset: -2px;
}

button:hover { background: #f2eee2; }
button[aria-current="true"] { color: #b81a16; background: #fbe9e2; }
button :global(svg), small, .to-come { color: var(--muted-foreground); }
small { flex: none; font-size: 0.75rem; }
.name { flex: 1; font-weight: 600; text-align: left; }
.added .name { font-weight: 400; }
.to-come { min-height: 2.75rem; font-size: 0.85rem; font-style: italic; }
.terminus { font-weight: 600; }

/* Each row draws its own piece of the line, and then its station on top. */
:is(button, p)::before {
  content: "";
  position: absolute;
  inset: 0 auto 0 1.35rem;
  width: 0.5rem;
  background: var(--red);
}

:is(button, .terminus)::after {
  content: "";
  position: absolute;
  left: 1.1rem;
  box-sizing: border-box;
  width: 1rem;
  height: 1rem;
  border: 3px solid var(--navy);
  border-radius: 50%;
  background: white;
}

.added button::after { border-color: var(--red); }
.unopened button::after { border-style: dashed; border-width: 2px; outline: 2px solid white; }
.unopened .name { color: var(--muted-foreground); }
ol:first-child li:first-child button::before { top: 50%; }
.terminus::before { bottom: 50%; }
.to-come::before { background: repeating-linear-gradient(transparent 0 4px, var(--red) 4px 10px); }

@media (max-width: 760px), (max-height: 560px) {
  .diagram { flex: none; }
}
