.rows { position: relative; height: var(--rows-height); }

.shelf {
  position: absolute;
  inset: calc(var(--margin) + var(--row) * var(--pitch) + var(--figure)) 0 auto;
  height: var(--plank);
  background: linear-gradient(#d9a566 0 3px, #a9713c 3px);
  box-shadow: 0 5px 7px #0004;
}

.shelf p { margin: 0 0 0 10px; font-size: 11px; line-height: var(--plank); }
.shelf b { display: inline-block; padding: 0 7px; background: var(--ink); color: var(--paper); }
.shelf span {
  position: absolute;
  bottom: calc(100% + 3px);
  left: 10px;
  width: 56px;
  color: #dcecea;
  font: italic 12px/1.15 var(--font-heading);
}

.family { position: absolute; inset: var(--margin) 48px var(--margin) 10px; pointer-events: none; }

.robot {
  position: absolute;
  top: calc(var(--row) * var(--pitch));
  width: var(--figure-width);
  translate: -50% 0;
  display: block;
  padding: 0;
  background: none;
  cursor: grab;
  pointer-events: auto;
  transition: left 0.45s;
}

/* A pool of light, behind the robot that's on the workbench. */
.robot::before {
  content: "";
  position: absolute;
  inset: -14% -38% 6%;
  z-index: -1;
  background: radial-gradient(closest-side, #ffe9a8d0 30%, transparent);
  opacity: 0;
  pointer-events: none;
  transition: opacity 0.2s;
}

.robot:hover::before { opacity: 0.35; }
.robot[aria-pressed="true"]::before { opacity: 1; }
.robot:focus-visible { outline: 2px solid var(--brass); }

.robot :global(.portrait) { width: var(--figure-width); height: var(--figure); margin: auto; }
.robot > :global(.cross) { top: calc(var(--figure) * 0.2); left: 0; width: 100%; }

.loose {
  position: absolute;
  top: -6px;
  left: calc(20% - 16px);
  width: 18px;
  border-radius: 50% 50% 2px;
  background: var(--paper);
  color: var(--ink);
  font: 700 12px/18px var(--font-sans);
  text-align: center;
}

.robot.is-held :global(.portrait) { opacity: 0.3; }
.robot.is-held::before { opacity: 0; }
.robot.is-offered::before { opacity: 0.5; }
.robot.is-target::before { opacity: 1; }
.robot.is-target :global(.portrait) { scale: 1.12; transform-origin: bottom; }

.has-traced :global(.tag) { box-shadow: 0 0 0 3px var(--brass), 0 0 18px var(--brass); }
.lacks-traced { opacity: 0.35; }

/* A note on the traced flaw neither glows nor fades, since that's how findings look. */
.hunch {
  position: absolute;
  bottom: calc(var(--plank) + 8px);
  left: 50%;
  translate: -50% 0;
  padding: 0 5px;
  border: 1px dashed;
  border-radius: 5px;
  font: italic 700 12px/16px var(--font-sans);
}

.noted-with-traced .hunch { background: var(--pencil); color: white; }
.noted-with-traced :global(.tag) { outline: 2px dashed var(--jotter); outline-offset: 2px; }
.noted-without-traced .hunch { background: var(--jotter); color: var(--pencil); }

/* The first robot has its shelf to itself, which leaves room on either side. */
.pinned { position: absolute; inset: 11px 12px auto 70px; display: flex; justify-content: space-between; align-items: start; }
.pinned > :global(:is(.pinned-rules, .clues)) { z-index: 1; }

/* On a narrow wall, each tag hangs below its robot. */
@variant narrow {
  .wall.pegboard { --figure: 68px; --tag-height: 60px; --cable-top: 146px; --pitch: 178px; }
  .pinned { position: static; flex-direction: column; gap: 12px; padding: 12px 12px 20px; }
  .family { inset-inline: 4px; }
  .shelf p { position: absolute; bottom: calc(100% + var(--figure) + 8px); left: 0; margin: 0; }
  .shelf b { padding: 0 4px; font-size: 10px; }
  .shelf span { display: none; }
}

/* A robot that's scrolled to needs room for the tag that hangs below it. */
@variant narrow {
  .robot { scroll-margin: 10px 0 var(--room-for-tag); }
}

/* On a phone, it has to clear the meter and the workbench too. In a window that's too low for all
   that, it comes just under the meter. */
@variant phone {
  .robot {
    scroll-margin-top: var(--room-for-meter);
    scroll-margin-bottom: min(
      var(--room-for-tag) + var(--room-for-workbench),
      100dvh - var(--room-for-meter) - var(--figure) - var(--plank)
    );
  }
}
