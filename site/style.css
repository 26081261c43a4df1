@import "stet/look";

@palette { color: #dc241f; gray: warm }

:root {
  --red: #dc241f;
  --navy: #1b2550;
  --paper: #fbf8f0;
  --rule: #d9d2bf;
  --font-sans: "Johnston", "Gill Sans", "Gill Sans MT", "Helvetica Neue", Arial, sans-serif;
  --font-heading: var(--font-sans);
}

main {
  display: grid;
  grid-template: "stage" minmax(0, 1fr) "controls" auto / minmax(0, 1fr);
  height: 100dvh;
  color: var(--navy);
  background: var(--paper);
}

.stage { grid-area: stage; position: relative; }
.stage canvas { position: absolute; inset: 0; width: 100%; height: 100%; }
