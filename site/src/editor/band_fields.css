.bands { display: grid; gap: 0.6rem; outline: none; }
.bands > button { justify-self: start; }

.band {
  display: grid;
  grid-template-columns: minmax(0, 2fr) minmax(0, 3fr) auto;
  align-items: end;
  gap: 0.25rem 0.5rem;
}

.rest { padding-bottom: 0.45rem; font-size: 0.9em; }

/* A field's message goes under the whole band, where it has room. */
.band > :global(.field-error) { grid-column: 1 / -1; order: 1; }
