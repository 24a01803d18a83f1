/* Each rule gives the pose that a beat ends in, so the story still reads without the animations. */
.stage {
  --play-state: running;
  container-type: inline-size;
  grid-column: 1 / -1;
  align-self: stretch;
  position: relative;
  min-height: 0;
  overflow: hidden;
}

@variant narrow {
  .stage { width: 100%; aspect-ratio: 4 / 3; }
}

.is-paused { --play-state: paused; }
svg { position: absolute; inset: 0; width: 100%; height: 100%; }
.shadow { fill: #0003; }
.plate, .riser { stroke: var(--ink); stroke-width: 3; }
.plate { fill: var(--paper); }
.riser { fill: #a9713c; }

.speech {
  position: absolute;
  bottom: 73%;
  width: max-content;
  max-width: 34%;
  margin: 0;
  padding: 0.5em 0.8em;
  border: 0.14em solid var(--ink);
  border-radius: 0.9em;
  background: white;
  font: 700 clamp(13px, 2.8cqw, 30px) / 1.2 var(--font-heading);
  text-align: center;
  text-wrap: balance;
  translate: -50% 0;
  animation: pop 0.3s backwards;
}

.speech::after {
  content: "";
  position: absolute;
  top: calc(100% - 0.3em);
  left: calc(50% - 0.4em);
  width: 0.8em;
  height: 0.8em;
  border: solid var(--ink);
  border-width: 0 0.14em 0.14em 0;
  background: white;
  rotate: 45deg;
}

.left { left: 28%; }
.right { left: 71%; }
.aghast { left: 19%; animation-delay: 0.9s; }
.chorus { animation-delay: 2s; }

/* On a small stage, a narrow bubble would grow past the top. */
@container (width < 300px) {
  .speech { max-width: 38%; padding: 0.3em 0.4em; font-size: 12px; }
}

/* The first beat */
.builder { transition: translate 0.4s; }
.building .builder { translate: 24px 0; animation: walk-on 0.6s; }
.building .copy :global(:is(.feet, .torso, .head)) { animation: drop-in 0.45s 0.4s backwards; }
.building .copy :global(g.torso) { animation-delay: 0.95s; }
.building .copy :global(g.head) { animation-delay: 1.5s; }
.stage:not(.waking) .copy :global(.eyes) { transform-origin: 0 -88px; scale: 1 0.12; animation: none; }
.stage:not(.waking) .copy :global(.eye) { fill: var(--ink); }
.hammer { stroke: var(--ink); stroke-width: 2; animation: hammer 0.28s ease-in infinite alternate var(--play-state); }
.sparks { stroke: var(--brass); stroke-width: 2.5; stroke-linecap: round; animation: spark 0.56s infinite var(--play-state); }
.passed-on { animation: pass-on 0.8s calc(0.5s + var(--turn) * 0.3s) backwards; }

/* The second beat */
.discarded, .substitute { opacity: 0; }
.blunder .builder { animation: shrug 0.9s 0.4s; }
.blunder .speech { animation-delay: 1.1s; }
.blunder .discarded { animation: discard 1.4s; }
.blunder .substitute { opacity: 1; animation: pop 0.45s 1.1s backwards; }
.rays { fill: #ffe9a855; stroke: var(--brass); stroke-width: 9; stroke-dasharray: 2.5 13.2; animation: turn 9s linear infinite var(--play-state); }

/* The third beat */
.for-head { --hatch: -12px; }
.for-chest { --hatch: 34px; }
.for-belly { --hatch: 54px; }
.waking .substitute { animation: install 0.5s ease-in; }
.added { transform-box: fill-box; transform-origin: center; animation: pop 0.4s 0.4s backwards; }
.added .plate { fill: var(--brass); }
.waking .spin { animation: spin 0.5s 0.6s 3; }
.waking .hop { animation: hop 0.5s 0.6s 3; }
.waking .shudder { animation: shudder 0.12s 0.6s 12; }
.waking .droop { transform: skewX(-9deg) scale(1.06, 0.84); transition: transform 1s 1s; }
.waking .topple { transform: translate(-24px, -26px) rotate(84deg); transition: transform 0.6s 1.2s cubic-bezier(0.8, 0, 0.9, 1.2); }

/* The finale */
.returning { animation: walk-on 0.9s; }
.bowing { animation: hop 0.6s calc(2s + var(--turn) * 60ms) 3; }

@keyframes pop { from { scale: 0; } 70% { scale: 1.12; } }
@keyframes walk-on { from { translate: -150px 0; } 30%, 80% { rotate: 5deg; } 55% { rotate: -4deg; } }
@keyframes drop-in { from { translate: 0 -90px; opacity: 0; } 70% { translate: 0 3px; opacity: 1; } }
@keyframes hammer { from { rotate: -10deg; } to { rotate: 65deg; } }
@keyframes spark { 0%, 40%, 85%, 100% { opacity: 0; } 50% { opacity: 1; } }
@keyframes pass-on { from { translate: -272px 0; } 50% { translate: -136px -60px; } }
@keyframes shrug { 40% { rotate: -8deg; } }
@keyframes turn { to { rotate: 360deg; } }
@keyframes install { from, 80% { opacity: 1; } to { translate: 62px var(--hatch); scale: 0.25; } }
@keyframes spin { 50% { scale: -1 1; } }
@keyframes hop { 50% { translate: 0 -16px; } }
@keyframes shudder { 25% { rotate: 3deg; } 75% { rotate: -3deg; } }

@keyframes discard {
  0%, 40% { opacity: 1; translate: 0 0; rotate: 0deg; }
  65% { translate: -90px -70px; }
  100% { opacity: 1; translate: -260px 40px; rotate: -600deg; }
}
