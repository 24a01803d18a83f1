.desk { display: grid; gap: 8px; margin-top: auto; }

.advice { padding: 9px 12px; border-radius: 10px; background: #f1e5c6; font-size: 14px; line-height: 1.35; }
.advice.is-answer { background: #ffe9a8; box-shadow: inset 0 0 0 2px var(--ink); }
b { font: 700 17px/1.3 var(--font-heading); }
p { margin: 0; }

.actions { display: flex; gap: 8px; }
.actions > button { flex-direction: column; gap: 0; padding: 2px 8px; line-height: 1.15; }
.tool { min-width: 52px; font-size: 13px; touch-action: manipulation; }
.present { flex: 1; white-space: normal; }
small { color: inherit; font-weight: 400; }
.give-up { justify-self: center; margin-bottom: -6px; color: #6b5f55; font-size: 13px; }

/* If the whole workbench scrolled, it would jump when long advice went. */
@variant scrolling-advice {
  .desk { grid-template-rows: minmax(0, auto); min-height: 0; }
  .advice { overflow-y: auto; }
}

@variant compact-workbench {
  .desk { grid-template-columns: 1fr auto; }
  .advice { grid-column: span 2; padding-block: 6px; }
  .give-up { align-self: center; margin: 0; }
}

@variant phone {
  .desk { grid-template-columns: 1fr auto; align-items: center; gap: 6px 10px; }
  .advice { grid-column: span 2; padding: 5px 10px; font-size: 13px; }
  .advice:not(.is-answer) { display: none; }
  b { font-size: 15px; }
  .actions { gap: 6px; }
  .tool { min-width: 48px; }
  .actions > button { padding-inline: 4px; }
  .give-up { margin: 0; white-space: nowrap; }
}
