@import "stet/look";
@import "./layouts.css";

@palette { color: #b8432b; gray: warm }

:root {
  --ink: #2a2430;
  --paper: #fbf3df;
  --manila: #efdcae;
  --night: #1b2c33;
  --brass: #ffd166;
  --wrong: #c2321c;
  --pencil: #24499e;
  --jotter: #d3e3fa;
  --font-heading: Rockwell, "Roboto Slab", "Bitstream Charter", Georgia, serif;
  color-scheme: light;
}

html, body { background: var(--night); }

/* Otherwise a message could bring a scrollbar with it, which would shift the buttons. */
@variant narrow {
  html { overflow-y: scroll; }
}

h1, h2, h3 { font-family: var(--font-heading); }

/* The big buttons are outlined in ink, like the robots. */
.actions > :is(button, .button) {
  min-height: 42px;
  border: 2px solid var(--ink);
  border-radius: 10px;
  box-shadow: 0 2px var(--ink);
  font-weight: 700;
}

dialog { border: 3px solid var(--ink); border-radius: 18px; background: var(--paper); color: var(--ink); }

/* The wall behind a family tree. Each row has a robot, a plank, and then a gap for the cables. */
.pegboard {
  --pitch: clamp(124px, min((100dvh - 70px) / 5, 12.2vw), 200px);
  --figure: calc(var(--pitch) * 0.66);
  --figure-width: calc(var(--figure) * 0.72);
  --plank: 16px;
  --cable-top: calc(var(--figure) + var(--plank));
  --margin: 14px;
  --rows-height: calc(var(--pitch) * 4 + var(--cable-top) + var(--margin) * 2);
  container-type: inline-size;
  position: relative;
  align-self: stretch;
  border-radius: 14px;
  background:
    radial-gradient(ellipse 55% 45% at 50% 0, #ffe9a838, transparent),
    radial-gradient(circle, #0000002e 1.5px, transparent 2px) 0 0 / 22px 22px,
    linear-gradient(#3f7077, #2c4f58);
  box-shadow: inset 0 0 50px #0005;
  user-select: none;
}

/* A laptop's wall shrinks further, so that all five shelves fit the lowest laptop. */
@variant laptop {
  .pegboard { --pitch: clamp(108px, min((100dvh - 76px) / 5, 12.2vw), 200px); }
}

.name {
  display: block;
  width: 54px;
  margin: auto;
  border-radius: 3px;
  background: var(--paper);
  color: var(--ink);
  font: 700 12px/var(--plank) var(--font-sans);
  text-align: center;
}

[aria-pressed="true"] > .name { background: var(--brass); }

@media (prefers-reduced-motion: reduce) {
  *, ::before { animation: none !important; transition: none !important; }
}
