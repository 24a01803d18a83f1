main { max-width: 1720px; margin: auto; padding: 0 16px 12px; }

header { display: flex; align-items: center; gap: 16px; height: 56px; color: var(--paper); }
h1 { margin: 0; font-size: 28px; white-space: nowrap; }

/* The second "Copies" is a slightly worse copy of the first. */
h1 span { display: inline-block; rotate: 4deg; translate: 0 2px; color: var(--brass); text-shadow: 3px 2px #ffd16640; }

.workshop { display: grid; grid-template-columns: minmax(0, 1fr) clamp(340px, 29vw, 440px); gap: 14px; }
