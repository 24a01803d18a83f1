main {
  display: grid;
  grid-template-columns: minmax(0, 1fr) clamp(340px, 30vw, 460px);
  align-items: center;
  gap: 0 14px;
  max-width: 1720px;
  margin: auto;
  padding: 0 16px 12px;
  color: var(--paper);
}

/* Toasts go over the wall, clear of the workbench. They're white, so they can't inherit pale text. */
.notices { --toasts-inset: auto auto 16px 16px; width: min(320px, 100vw - 32px); color: var(--ink); }

/* The storage warning has a Dismiss button of its own. */
.notices :global(button + .toast-dismiss) { display: none; }

/* On a laptop, they cover the pinned note before any robot. */
@media (width >= 1180px) {
  .notices { --toasts-inset: 54px auto auto max(24px, 50vw - 836px); }
}

/* On a phone, they sit on top of the workbench, however tall it is. */
@media (width < 720px) and (height >= 540px) {
  .notices { --toasts-inset: auto 0 calc(anchor(--workbench top, 0px) + 6px); position-anchor: --workbench; margin-inline: auto; }
}

/* They're drawn over dialogs too, so they make way for one. */
@media (width < 1180px) {
  :global(dialog) .notices { --toasts-inset: 0 auto auto 16px; position-anchor: --none; }
}

aside {
  anchor-name: --workbench;
  align-self: stretch;
  display: flex;
  flex-direction: column;
  gap: 10px;
  padding: 10px 14px 14px;
  border-radius: 14px;
  background: var(--paper);
  color: var(--ink);
}

/* Where the workbench would outgrow the window, the advice scrolls by itself. */
@media (width >= 1180px) {
  aside { max-height: max(100dvh - 68px, 552px); }
}

@media (width < 1180px) {
  aside { position: sticky; top: 52px; align-self: start; max-height: calc(100dvh - 64px); overflow-y: auto; }
}

/* On a tablet, a notice makes the masthead taller. That pushes the wall down, and not the workbench. */
@media (720px <= width < 1180px) {
  main:has(> aside) { grid-template-rows: 56px auto 1fr; }
  main:has(> aside) > :global(header) { grid-row: span 2; }
  aside { grid-area: 2 / 2 / span 2; top: 56px; max-height: calc(100dvh - 68px); }
}

/* On a phone, the workbench stays at the bottom while the shelves scroll behind it. */
@media (width < 720px) {
  main { grid-template-columns: minmax(0, 1fr); gap: 8px; padding: 0 8px; }

  aside {
    inset: auto 0 0;
    z-index: 2;
    gap: 6px;
    margin: 0 -8px;
    padding: 8px 10px;
    border-radius: 16px 16px 0 0;
    box-shadow: 0 -4px 16px #0007;
  }
}

/* It stays there even if the window is taller than the page, so it only ever grows upward. */
@media (width < 720px) and (height >= 540px) {
  main:has(> aside) { grid-template-rows: auto auto 1fr auto; min-height: 100dvh; }
  aside { display: grid; grid-template-columns: minmax(0, 1fr) auto; align-items: center; column-gap: 10px; }
}

/* In a low window, that would hide the shelves. So it goes beside them, or else scrolls with them. */
@media (540px <= width < 720px) and (height < 540px) {
  main { grid-template-columns: repeat(2, minmax(0, 1fr)); padding-bottom: 8px; }
  aside { inset: 52px 0 auto; margin: 0; border-radius: 14px; box-shadow: none; }
}

@media (width < 540px) and (height < 440px) {
  aside { position: static; max-height: none; }
}
