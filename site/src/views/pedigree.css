.pedigree { min-height: var(--rows-height); }
.branches { position: absolute; inset: 22px 14px 0 0; --figure: calc(var(--pitch) * 0.56); --cable-top: calc(var(--figure) + var(--plank)); }

button {
  position: absolute;
  top: calc(var(--row) * var(--pitch));
  z-index: 1;
  display: block;
  padding: 0;
  background: none;
  translate: -50% 0;
  transition: opacity 0.6s, filter 0.6s;
}

button :global(.portrait) { height: var(--figure); margin: auto; }

button :global(.part-icon) {
  position: absolute;
  right: -22px;
  bottom: 20px;
  width: 34px;
  height: 34px;
  padding: 3px;
  border: 2px solid var(--ink);
  border-radius: 10px;
  background: var(--paper);
}

button:focus-visible { outline: 2px solid var(--brass); }
[aria-pressed="true"] { filter: drop-shadow(0 0 14px var(--brass)); }
.is-unbuilt { opacity: 0.4; filter: grayscale(1); }
