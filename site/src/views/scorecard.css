.stars { display: flex; justify-content: center; gap: 18px; margin: 0; padding: 0; list-style: none; }
li { display: grid; justify-items: center; font-size: 13px; white-space: nowrap; opacity: 0.7; }
li :global(svg) { width: var(--star-size, 24px); height: var(--star-size, 24px); stroke-width: 1.3; }
.is-earned { font-weight: 700; opacity: 1; }
.is-earned :global(svg) { fill: var(--brass); }
