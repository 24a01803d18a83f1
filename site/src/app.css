main {
  display: grid;
  grid-template-columns: minmax(0, 1fr) clamp(340px, 30vw, 460px);
  align-items: center;
  gap: 0 14px;
  max-width: 1720px;
  margin: auto;
  padding: 0 16px 12px;
  color: var(--paper);
}

aside {
  align-self: stretch;
  display: flex;
  flex-direction: column;
  gap: 10px;
  padding: 10px 14px 14px;
  border-radius: 14px;
  background: var(--paper);
  color: var(--ink);
}
