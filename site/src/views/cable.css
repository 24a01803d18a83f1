.cable {
  position: absolute;
  top: calc(var(--row) * var(--pitch) + var(--cable-top));
  width: 100%;
  height: calc(var(--pitch) - var(--cable-top) + var(--figure) * 0.17);
  overflow: visible;
  pointer-events: none;
}

path { fill: none; stroke-linecap: round; vector-effect: non-scaling-stroke; transition: d 0.45s; }
.edge { stroke: var(--ink); stroke-width: 7; }
.core { stroke: currentColor; stroke-width: 4; }
.is-contradicted .edge { stroke: white; }
.is-contradicted .core { stroke: #e5281b; stroke-width: 7; stroke-dasharray: 9 7; stroke-linecap: butt; }
.is-doubted path { stroke-dasharray: 0 12; }
.is-doubted .edge { stroke: var(--pencil); stroke-width: 9; }
.is-doubted .core { stroke: var(--jotter); stroke-width: 6; }
