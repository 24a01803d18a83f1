.pencil {
  display: flex;
  align-items: center;
  gap: 4px;
  min-height: 28px;
  padding: 0 7px;
  border: 2px solid var(--pencil);
  border-radius: 8px;
  background: var(--jotter);
  color: var(--pencil);
  font-size: 13px;
  font-weight: 700;
}

.pencil[aria-pressed="true"] { background: var(--pencil); color: white; }

.jotter {
  position: absolute;
  inset: 0;
  display: grid;
  grid-template: 100% / 46px repeat(5, minmax(0, 1fr));
  gap: 2px;
  padding: 2px;
  border: 2px dashed var(--pencil);
  border-radius: 9px;
  background: var(--jotter);
  color: var(--pencil);
}

b { place-self: center; font: 700 12px/1 var(--font-heading); text-transform: capitalize; }

.guess {
  display: grid;
  grid-template: minmax(0, 1fr) auto / 100%;
  justify-items: center;
  gap: 0;
  min-width: 0;
  min-height: 0;
  padding: 2px 0 0;
  border: 1px solid transparent;
  border-radius: 6px;
  color: inherit;
  font-size: 11px;
  line-height: 1.2;
  touch-action: manipulation;
}

.guess:hover { border-color: var(--pencil); }
.guess:not(.is-noted) :global(.sketch) { opacity: 0.45; }
.guess.is-noted { border: 1px dashed var(--pencil); background: white; font-style: italic; font-weight: 700; }

/* The hatch's name takes the sixth cell, which leaves the buttons as big as they can be. */
@variant phone {
  .pencil { min-height: 32px; margin: -4px 0 -3px; padding: 0 12px; }
  .jotter { grid-template: repeat(2, minmax(0, 1fr)) / repeat(3, minmax(0, 1fr)); gap: 0; padding: 0; }
  b { font-size: 10px; }
  .guess { font-size: 9px; }
}
