.meter { display: grid; grid-template-columns: 1fr auto; align-items: baseline; gap: 2px 8px; }
p { margin: 0; white-space: nowrap; }
.left { font: 700 18px/1.2 var(--font-heading); }
.par { color: #c5d6d6; font-size: 13px; }

.tokens { grid-column: span 2; display: flex; gap: 3px; }
i { flex: 1; height: 9px; border-radius: 3px; background: var(--brass); transition: background 0.4s; }
.is-spare { background: #ee7b62; }
.is-spent { background: #ffffff22; }

@variant narrow {
  .meter { position: sticky; top: 0; z-index: 3; margin: -8px; padding: 4px 8px 8px; background: var(--night); }
}
