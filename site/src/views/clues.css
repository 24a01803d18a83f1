.clues { width: 30%; }
p { margin: 0 0 5px; font-size: 12px; line-height: 1.2; white-space: nowrap; }
div { display: grid; grid-template-columns: repeat(7, minmax(0, 32px)); gap: 4px; }

button, i { display: block; aspect-ratio: 1; min-width: 0; min-height: 0; border-radius: 7px; }
i { background: #10242a55; }
button { padding: 3px; background: var(--paper); }
button:hover, [aria-pressed="true"] { background: var(--brass); }
[aria-pressed="true"] { box-shadow: 0 0 0 2px var(--ink), 0 0 0 4px var(--brass); }
button:focus-visible { outline: 2px solid white; }

@variant low-laptop {
  div { grid-template-columns: repeat(7, minmax(0, 27px)); }
}

@variant narrow {
  .clues { width: 100%; }
  div { grid-template-columns: repeat(auto-fill, 32px); min-height: 32px; }
  i { display: none; }
}
