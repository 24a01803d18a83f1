p { margin: 0; font-size: 14px; line-height: 1.35; }
.builder-message { margin-top: -4px; font-weight: 600; }
.contradiction { color: var(--wrong); }
.doubt, .refusal { color: var(--pencil); font-style: italic; }

.choices { display: flex; align-items: center; gap: 6px; }
h3 { width: 44px; margin: 0; font-size: 16px; line-height: 1.1; }

button {
  flex: 1;
  display: grid;
  justify-items: center;
  padding: 3px 0 1px;
  border: 2px solid #d9c9a0;
  border-radius: 10px;
  background: #fffdf6;
  font-size: 12px;
  font-weight: 700;
}

button.is-penciled { border: 2px dashed var(--pencil); background: var(--jotter); touch-action: manipulation; }
button:hover { border-color: var(--ink); }
button[aria-pressed="true"] { border-color: var(--ink); background: var(--brass); color: var(--ink); }
button :global(.portrait) { height: 46px; }
.mugshot { position: relative; }
.mugshot :global(.cross) { inset: 0 -12%; width: 124%; height: 100%; }

@variant phone-or-compact {
  .builders { min-height: 36px; }
  p { font-size: 13px; }
  h3 { width: auto; font-size: 14px; }
  button { display: flex; justify-content: center; align-items: center; gap: 2px; padding: 2px 0; }
  button :global(.portrait) { height: 28px; }
}

@variant phone {
  .builder-message { margin: 0 0 2px; }
}
