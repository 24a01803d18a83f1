.pinned-rules {
  width: calc(50% - 104px);
  margin: 0;
  padding: 7px 10px;
  background: #fff2b8;
  box-shadow: 0 3px 6px #0006;
  color: var(--ink);
  font-size: clamp(11.5px, 1vw, 15px);
  line-height: 1.3;
  rotate: -1.2deg;
}

.pinned-rules b { font: 700 1.15em var(--font-heading); }
.pinned-rules button { font: inherit; text-decoration: underline; }

.help { width: min(36rem, 100vw - 24px); }
h2 { font-size: 26px; outline: none; }
ul { display: grid; gap: 6px; margin: 0 0 14px; padding: 0; list-style: none; }

.example { display: flex; justify-content: center; align-items: center; gap: 2%; }
.example b { font-size: 24px; }
.example div { display: grid; justify-items: center; gap: 4px; width: 90px; }
.example span { display: flex; }
.example :global(.portrait) { height: 84px; }
.example :global(.part-icon) { width: 28px; }

@variant narrow {
  .pinned-rules { width: 100%; font-size: 14px; rotate: -0.5deg; }
}
