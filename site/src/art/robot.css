.portrait { display: block; overflow: visible; }

.figure { stroke: var(--ink); stroke-width: 2.2; stroke-linecap: round; stroke-linejoin: round; }
.fine { stroke-width: 1.5; }
.line { fill: none; stroke-width: 2; }
.paint { fill: currentColor; }
.panel { fill: color-mix(in srgb, currentColor 55%, white); }
.steel { fill: #c3ccd1; }
.rubber { fill: #55535c; }
.lamp { fill: #ff6f59; }
.eye { fill: #fffdf4; }
.pupil { fill: var(--ink); stroke: none; }
.rust { fill: #9a5430; stroke: none; opacity: 0.75; }
.tape { fill: #f4deb0; }
.shine { stroke: white; opacity: 0.55; }

.arm-edge { fill: none; stroke-width: 7.5; }
.arm { fill: none; stroke: #c3ccd1; stroke-width: 3.5; }
.hand-edge { stroke-width: 13; }
.hand { stroke: currentColor; stroke-width: 9; }

@media (prefers-reduced-motion: no-preference) {
  .eyes { transform-origin: 0 -88px; animation: blink 6s var(--offset) infinite; }
  .head { transform-origin: 0 -68px; }
  .wear-4 .head { animation: twitch 7s var(--offset) infinite; }
  .wear-5 .head { animation: twitch 3.5s var(--offset) infinite; }
}

@keyframes blink {
  0%, 96%, 100% { scale: 1 1; }
  98% { scale: 1 0.1; }
}

@keyframes twitch {
  0%, 84%, 100% { rotate: 0deg; }
  88% { rotate: 9deg; }
  93% { rotate: -5deg; }
}
