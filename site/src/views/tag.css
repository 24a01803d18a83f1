.tag {
  position: absolute;
  bottom: calc(var(--plank) + 2px);
  left: calc(100% + 2px);
  display: grid;
  grid-template: repeat(3, minmax(0, 1fr)) / 100%;
  gap: 1px;
  width: min(max(var(--figure), 82px), 11cqw);
  height: calc(var(--figure) * 0.88);
  overflow: hidden;
  border-radius: 6px;
  font-size: 11px;
}

.entry { display: flex; align-items: center; justify-content: center; gap: 2px; padding: 1px 2px; white-space: nowrap; }
.shut { background: #10242a55; color: #b9d0d0; }
.entry.noted { display: block; padding: 0; }
.sound { background: var(--manila); color: #27603d; }
.flawed { background: var(--paper); }
.flawed :global(.part-icon) { flex: 0 1 auto; min-width: 0; height: 100%; }

@variant narrow {
  .tag {
    inset: calc(100% + 2px) auto auto 50%;
    width: min(22cqw, 96px);
    height: var(--tag-height);
    translate: -50% 0;
  }

  .entry { padding-block: 0; }
}

/* A pressed button keeps its own colors, but the dark wall behind the chosen robot's tag doesn't. */
@media (forced-colors: active) {
  .shut { background: Canvas; color: CanvasText; }
}
