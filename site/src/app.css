/* Where the wall, the workbench and the toasts go, in each of the layouts in ../layouts.css. */
main {
  display: grid;
  grid-template-columns: minmax(0, 1fr) clamp(340px, 30vw, 460px);
  align-items: center;
  gap: 0 14px;
  max-width: var(--page-width);
  margin: auto;
  padding: 0 16px var(--page-foot);
  color: var(--paper);
}

/* Toasts go over the wall, clear of the workbench. They're white, so they can't inherit pale text. */
.toast-stack { --toasts-inset: auto auto 16px 16px; width: min(320px, 100vw - 32px); color: var(--ink); }

/* The storage warning has a Dismiss button of its own. */
.toast-stack :global(button + .toast-dismiss) { display: none; }

/* On a laptop, they cover the pinned rules before any robot. The page is centered, and they start
   24px in from its left edge. */
@variant laptop {
  .toast-stack { --toasts-inset: calc(var(--masthead-height) - 2px) auto auto calc(max(0px, (100vw - var(--page-width)) / 2) + 24px); }
}

/* On a phone, they sit on top of the workbench, however tall it is. */
@variant upright-phone {
  .toast-stack { --toasts-inset: auto 0 calc(anchor(--workbench top, 0px) + 6px); position-anchor: --workbench; margin-inline: auto; }
}

/* They're drawn over dialogs too, so they make way for one. */
@variant narrow {
  :global(dialog) .toast-stack { --toasts-inset: 0 auto auto 16px; position-anchor: --none; }
}

aside {
  anchor-name: --workbench;
  align-self: stretch;
  display: flex;
  flex-direction: column;
  gap: 10px;
  padding: 10px 14px 14px;
  border-radius: 14px;
  background: var(--paper);
  color: var(--ink);
}

/* Where the workbench would outgrow the window, the advice scrolls by itself. */
@variant laptop {
  aside { max-height: calc(max(100dvh, var(--lowest-laptop)) - var(--above-and-below)); }
}

@variant narrow {
  aside { position: sticky; top: 52px; align-self: start; max-height: calc(100dvh - 64px); overflow-y: auto; }
}

/* On a tablet, a notice makes the masthead taller. That pushes the wall down, and not the workbench. */
@variant tablet {
  main:has(> aside) { grid-template-rows: var(--masthead-height) auto 1fr; }
  main:has(> aside) > :global(header) { grid-row: span 2; }
  aside { grid-area: 2 / 2 / span 2; top: var(--masthead-height); max-height: calc(100dvh - var(--above-and-below)); }
}

/* On a phone, the workbench stays at the bottom while the shelves scroll behind it. */
@variant phone {
  main { grid-template-columns: minmax(0, 1fr); gap: 8px; padding: 0 8px; }

  aside {
    inset: auto 0 0;
    z-index: 2;
    gap: 6px;
    margin: 0 -8px;
    padding: 8px 10px;
    border-radius: 16px 16px 0 0;
    box-shadow: 0 -4px 16px #0007;
  }
}

/* It stays there even if the window is taller than the page, so it only ever grows upward. */
@variant upright-phone {
  main:has(> aside) { grid-template-rows: auto auto 1fr auto; min-height: 100dvh; }
  aside { display: grid; grid-template-columns: minmax(0, 1fr) auto; align-items: center; column-gap: 10px; }
}

/* So what comes and goes is put above the hatches. The advice has to leave its desk to get there. */
@variant phone {
  aside :global(.builder-message) { order: -1; }
}

@variant upright-phone {
  aside > :global(.desk) { display: contents; }
  aside :global(.advice) { order: -1; }
}

@variant sideways-phone {
  main { grid-template-columns: repeat(2, minmax(0, 1fr)); padding-bottom: 8px; }
  aside { inset: 52px 0 auto; margin: 0; border-radius: 14px; box-shadow: none; }
}

@variant tiny-window {
  aside { position: static; max-height: none; }
}
