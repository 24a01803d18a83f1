.theater {
  align-self: stretch;
  display: grid;
  grid-template: 1fr auto / 1fr auto;
  align-items: center;
  overflow: hidden;
  border-radius: 14px;
  background: var(--paper);
  color: var(--ink);
}

.caption { padding: 14px 20px; }
h2 { margin: 0; font-size: 26px; }
p { margin: 0; font-size: 16px; }

.actions { display: flex; gap: 8px; padding: 14px 20px; }
.toggle { width: 84px; }

@variant narrow {
  .theater { align-self: start; grid-template: none / 100%; }
  .caption { min-height: 92px; padding-bottom: 0; text-align: center; }
  h2 { font-size: 22px; }
  .actions { flex-wrap: wrap; justify-content: center; padding: 6px 4px 14px; }
}
