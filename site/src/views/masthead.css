header { display: flex; flex-wrap: wrap; justify-content: space-between; align-items: center; gap: 0 12px; min-height: var(--masthead-height); }
h1 { margin: 0; font-size: 28px; white-space: nowrap; }

/* The second "Copies" is a slightly worse copy of the first. */
h1 span { display: inline-block; rotate: 4deg; translate: 0 2px; color: var(--brass); text-shadow: 3px 2px #ffd16640; }

nav { display: flex; flex-wrap: wrap; justify-content: end; align-items: center; gap: 10px; }
b { font: 700 18px var(--font-heading); }
.practice { padding: 1px 8px; border-radius: 6px; background: var(--manila); color: var(--ink); font-size: 13px; font-weight: 700; }
button { margin-right: 8px; color: #c5d6d6; font-size: 14px; }

a {
  display: flex;
  align-items: center;
  height: 34px;
  padding: 0 9px;
  border-radius: 10px;
  background: #ffffff1c;
  color: inherit;
  font-weight: 700;
  text-decoration: none;
}

a:hover, .is-inviting { background: var(--brass); color: var(--ink); }

@variant phone {
  header { gap: 6px; min-height: 0; padding: 8px 0 4px; }
  h1 { font-size: 23px; }
  nav { gap: 8px; margin-left: auto; }
  b { font-size: 16px; }
}
