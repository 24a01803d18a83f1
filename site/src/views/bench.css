.bench { display: grid; gap: 10px; }

.patient { display: grid; grid-template-columns: 66px auto 1fr auto; gap: 4px 10px; align-items: baseline; }
.patient :global(.portrait) { grid-row: span 2; align-self: end; height: 88px; }
h2 { margin: 6px 0 0; font-size: 26px; line-height: 1.1; }
p { margin: 0; }
.found { font-size: 14px; line-height: 1.1; }
.patient :global(.pencil) { align-self: center; }

.greeting {
  grid-column: span 3;
  place-self: start;
  padding: 6px 12px;
  border: 2px solid var(--ink);
  border-radius: 2px 14px 14px;
  background: white;
  font: italic 15px/1.25 var(--font-heading);
}

.casing {
  display: grid;
  gap: 7px;
  padding: 9px;
  border: 2px solid var(--ink);
  border-radius: 16px;
  background: var(--paint);
  box-shadow: inset 0 -4px #0002, inset 0 3px #fff5;
}

.compartment {
  position: relative;
  display: grid;
  grid-template: minmax(0, 1fr) / 46px minmax(0, 1fr);
  height: clamp(56px, 8.4dvh, 88px);
  border-radius: 9px;
  background: #38343f;
  box-shadow: inset 0 3px 9px #000a;
  perspective: 2400px;
}

.door {
  position: absolute;
  inset: 0;
  z-index: 1;
  display: flex;
  justify-content: space-between;
  align-items: center;
  padding: 0 24px;
  border: 2px solid var(--ink);
  border-radius: 9px;
  --rivets: radial-gradient(circle, #2a243070 2px, transparent 3px);
  background:
    var(--rivets) left top / 20px 50% repeat-y,
    var(--rivets) right top / 20px 50% repeat-y,
    color-mix(in srgb, var(--paint) 50%, white);
  color: var(--ink);
  opacity: 1;
  transform-origin: left;
  transition: transform 0.5s, opacity 0.25s 0.3s;
}

.door:hover:not([aria-disabled="true"]) { filter: brightness(1.06); }
.door.is-hinted { box-shadow: 0 0 0 3px white, 0 0 0 5px var(--ink); animation: knock 1.6s 3; }
.door b { font: 700 19px var(--font-heading); text-transform: capitalize; }
.door span { display: flex; align-items: center; gap: 6px; font-size: 13px; }
.is-open .door { transform: rotateY(-92deg); opacity: 0; pointer-events: none; }
.is-open:has(.door:focus-visible) { outline: 2px solid var(--ink); outline-offset: 2px; }

.compartment > :global(.jottings) { position: absolute; inset: 48% 24px auto auto; z-index: 1; height: 24px; pointer-events: none; }
.is-noted .door span { margin-bottom: 26px; }

.hatch-name { align-self: center; padding-left: 7px; color: var(--paper); font: 700 13px/1 var(--font-heading); text-transform: capitalize; }

ul { display: grid; grid-template: 100% / repeat(5, 1fr); height: 100%; margin: 0; padding: 5px 5px 5px 0; list-style: none; }
li { display: grid; grid-template-rows: minmax(0, 1fr) auto; justify-items: center; color: #b4bdc2; font-size: 11px; }
li :global(.part-icon) { height: 100%; opacity: 0.55; scale: 0.85; }

li.is-flawed { margin: 0 2px; padding-top: 2px; border-radius: 7px; background: var(--manila); color: var(--ink); font-weight: 700; }
li.is-flawed :global(.part-icon) { opacity: 1; scale: 1; animation: boing 0.6s 0.25s; }

@keyframes knock {
  6%, 18% { rotate: 1.2deg; }
  12%, 24% { rotate: -1.2deg; }
  30% { rotate: 0deg; }
}

@keyframes boing {
  30% { scale: 1.3; rotate: -12deg; }
  65% { rotate: 9deg; }
}

@variant compact-workbench {
  .patient { grid-template-columns: 52px auto 1fr auto; }
  .patient :global(.portrait) { height: 68px; }
  h2 { margin: 0; }
}

@variant phone {
  .bench { grid-column: span 2; gap: 6px; }
  .patient { display: flex; align-items: center; }
  .found { flex: 1; }
  .patient :global(.portrait), .greeting { display: none; }
  h2 { margin: 0; font-size: 20px; }

  .casing { grid-template-columns: repeat(3, minmax(0, 1fr)); gap: 4px; padding: 4px; border-radius: 13px; }
  .compartment { grid-template: auto minmax(0, 1fr) / 100%; height: 92px; }
  .hatch-name { padding: 3px 0 0; font-size: 12px; text-align: center; }
  .door { flex-direction: column; justify-content: center; padding: 0; --rivets: none; }
  .is-noted .door { gap: 2px; }
  .door span { max-width: 72px; font-size: 12px; line-height: 1.15; text-align: center; }
  .door span :global(svg) { display: none; }
  .compartment > :global(.jottings) { inset: auto 5px 6px; }
  ul { grid-template: repeat(2, minmax(0, 1fr)) / repeat(3, minmax(0, 1fr)); padding: 3px 1px; }
  li { font-size: 9px; line-height: 1.2; }
  li.is-flawed { margin: 0; letter-spacing: -0.3px; }
}
