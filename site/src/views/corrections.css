.corrections { margin: 0; }
b { color: var(--pencil); }
.corrections + :global(p) { margin-top: 4px; }

/* A phone has no room for the usual advice as well. */
@variant phone {
  .corrections + :global(p) { display: none; }
}
