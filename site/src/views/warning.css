/* The border and the sign still show on a printout in black and white. */
.alert {
  display: flex;
  flex-direction: column;
  align-self: stretch;
  min-width: 0;
  gap: 0.25rem;
  margin-block: 0.35rem;
  padding: 0.5rem 0.65rem;
  border: 1px solid var(--caution);
  overflow-wrap: break-word;
}

p { max-width: 100%; margin: 0; }

p :global(svg) {
  display: inline;
  margin-inline-end: 0.4em;
  color: var(--caution);
  vertical-align: -0.2em;
}
