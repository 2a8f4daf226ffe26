.bands { display: grid; gap: 0.6rem; outline: none; }
.bands > button { justify-self: start; }

.band {
  display: grid;
  grid-template-columns: 6.75rem minmax(0, 1fr) auto;
  align-items: end;
  gap: 0.25rem 0.5rem;
}

.rest { padding-bottom: 0.45rem; font-size: 0.9em; }
.band > button { margin-bottom: 0.125rem; }

/* A field's message goes under the whole band, where it has room. */
.band > :global(.field-error) { grid-column: 1 / -1; order: 1; }

/* On a phone, a limit needs a line of its own. */
@media (max-width: 26rem) {
  .band { grid-template-columns: minmax(0, 1fr) auto; }
  .band > :global(:nth-child(2 of label)), .rest { grid-column: 1; order: 1; }
}
