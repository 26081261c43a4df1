@import "stet/look";

@palette { color: #dc241f; gray: warm }

:root {
  --red: #dc241f;
  --navy: #1b2550;
  --paper: #fbf8f0;
  --rule: #d9d2bf;
  --font-sans: "Johnston", "Gill Sans", "Gill Sans MT", "Helvetica Neue", Arial, sans-serif;
  --font-heading: var(--font-sans);
}

main {
  display: grid;
  grid-template: "stage panel" minmax(0, 1fr) "controls panel" auto / minmax(0, 1fr) 20.5rem;
  height: 100dvh;
  color: var(--navy);
  background: var(--paper);
}

.stage { grid-area: stage; position: relative; }
.stage canvas { position: absolute; inset: 0; width: 100%; height: 100%; touch-action: none; outline-offset: -2px; }
.over-station { cursor: pointer; }
.over-carpet { cursor: copy; }
.toasts { --toasts-inset: 1rem auto auto 1rem; }

.panel {
  grid-area: panel;
  display: flex;
  flex-direction: column;
  overflow-y: auto;
  border-left: 1px solid var(--rule);
}

.panel > footer {
  display: flex;
  justify-content: space-between;
  padding: 0.35rem 0.6rem;
  border-top: 1px solid var(--rule);
}

h1 {
  display: flex;
  align-items: center;
  gap: 0.6rem;
  margin: 0;
  padding: 0.9rem 1.1rem;
  font-size: 1.3rem;
  color: white;
  background: var(--navy);
}

h1 svg { box-sizing: content-box; padding: 0.4rem; border-radius: 50%; background: var(--red); }

@media (max-width: 760px) and (orientation: portrait) {
  main { grid-template: "stage" min(88vw, 52dvh) "controls" auto "panel" minmax(0, 1fr) / minmax(0, 1fr); }
  .panel { border-left: 0; }
  h1 { padding-block: 0.35rem; font-size: 1rem; }
}
