/* On a laptop, this stays in the title's row, so that it can't push the shelves out of sight. */
.save-notice { flex: 1; margin: 0; padding: 4px 10px; border-radius: 8px; background: var(--wrong); color: white; font-size: 13px; line-height: 1.3; text-align: center; }

@variant narrow {
  .save-notice { flex-basis: 100%; order: 1; margin-bottom: 8px; }
}
