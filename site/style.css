@import "stet/look";

@palette { color: #b8432b; gray: warm }

:root {
  --ink: #2a2430;
  --paper: #fbf3df;
  --manila: #efdcae;
  --night: #1b2c33;
  --brass: #ffd166;
  --wrong: #c2321c;
  --right: #2c7a4b;
  --font-heading: Rockwell, "Roboto Slab", "Bitstream Charter", Georgia, serif;
  color-scheme: light;
}

html, body { background: var(--night); }
h1, h2, h3 { font-family: var(--font-heading); }

/* The big buttons are outlined in ink, like the robots. */
.actions > :is(button, .button) {
  min-height: 42px;
  border: 2px solid var(--ink);
  border-radius: 10px;
  box-shadow: 0 2px var(--ink);
  font-weight: 700;
}

dialog { border: 3px solid var(--ink); border-radius: 18px; background: var(--paper); color: var(--ink); }
