.scenery { fill: none; stroke: var(--ink); stroke-width: 3.5; stroke-linecap: round; stroke-linejoin: round; }
.inventor { stroke-width: 1.9; }
.bare { stroke: none; }
.faint { opacity: 0.25; }
.cobweb { stroke: white; stroke-width: 1.6; }
text { stroke: none; font-family: var(--font-heading); font-weight: 700; text-anchor: middle; }

.night { opacity: 0; animation: day-and-night 4s infinite alternate var(--play-state); }

@keyframes day-and-night {
  70%, 100% { opacity: 1; }
}
