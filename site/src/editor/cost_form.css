.bounds {
  display: grid;
  grid-template-columns: repeat(2, minmax(0, 1fr));
  gap: 0.25rem 0.5rem;
}

/* A field's message goes under both, where it has room. */
.bounds > :global(.field-error) { grid-column: 1 / -1; order: 1; }
