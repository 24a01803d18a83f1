.corrections { margin: 0; }
b { color: var(--pencil); }
