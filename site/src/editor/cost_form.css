.bounds {
  display: grid;
  grid-template-columns: repeat(auto-fit, minmax(9.75rem, 1fr));
  gap: 0.25rem 0.5rem;
}

/* Some choices have amounts in them, which mustn't be cut off. */
select { height: auto; white-space: normal; }

/* A field's message goes under both, where it has room. */
.bounds > :global(.field-error) { grid-column: 1 / -1; order: 1; }
