.jottings {
  display: flex;
  justify-content: center;
  gap: 1px;
  height: 100%;
  padding: 0 1px;
  border: 1px dashed var(--pencil);
  border-radius: 4px;
  background: var(--jotter);
}

.sketch { position: relative; flex: 0 1 auto; min-width: 0; height: 100%; aspect-ratio: 1; }
.sketch :global(.part-icon) { position: absolute; inset: 0; width: 100%; height: 100%; }
.sketch :global(path) { stroke: var(--pencil); }
.sketch :global(path:not([fill="none"])) { fill: white; stroke-width: 3; }
.is-struck :global(.part-icon) { opacity: 0.7; }

.is-struck::after {
  content: "";
  position: absolute;
  inset: 0;
  background: linear-gradient(to bottom right, transparent calc(50% - 1.2px), var(--ink) calc(50% - 0.7px) calc(50% + 0.7px), transparent calc(50% + 1.2px));
  scale: -1 1;
}

.cross { position: absolute; fill: none; stroke-linecap: round; pointer-events: none; }
.edge { stroke: var(--jotter); stroke-width: 8; }
.core { stroke: var(--pencil); stroke-width: 4; }

/* Forced colors would drop the stroke, which is a gradient. So a note keeps its own paper and ink. */
@media (forced-colors: active) {
  .jottings, .sketch { forced-color-adjust: none; }
  .sketch { border-radius: 3px; background: var(--jotter); }
}
