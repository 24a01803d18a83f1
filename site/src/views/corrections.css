.corrections { margin: 0; }
b { color: var(--pencil); }
.corrections + :global(p) { margin-top: 4px; }

/* A phone has no room for the usual advice as well. */
@media (width < 720px) {
  .corrections + :global(p) { display: none; }
}
