main {
  display: grid;
  grid-template-columns: minmax(0, 1fr) clamp(340px, 30vw, 460px);
  align-items: center;
  gap: 0 14px;
  max-width: 1720px;
  margin: auto;
  padding: 0 16px 12px;
  color: var(--paper);
}

header { display: flex; align-items: center; gap: 16px; height: 56px; }
h1 { margin: 0; font-size: 28px; white-space: nowrap; }

/* The second "Copies" is a slightly worse copy of the first. */
h1 span { display: inline-block; rotate: 4deg; translate: 0 2px; color: var(--brass); text-shadow: 3px 2px #ffd16640; }

aside {
  align-self: stretch;
  display: flex;
  flex-direction: column;
  gap: 10px;
  padding: 10px 14px 14px;
  border-radius: 14px;
  background: var(--paper);
  color: var(--ink);
}
