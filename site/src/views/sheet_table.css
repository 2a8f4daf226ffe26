.sheet :global(tr) { --row-background: var(--card); }

.sheet :global(th) {
  background: var(--card);
  color: var(--foreground);
  font-size: 1em;
  font-weight: 700;
  white-space: normal;
  overflow-wrap: anywhere;
}

.sheet :global(td) {
  height: auto;
  padding-block: 0.3rem;
  border: 0;
  vertical-align: baseline;
}

.sheet :global(td:first-child) {
  white-space: normal;
  overflow-wrap: anywhere;
}

small {
  display: block;
  color: var(--muted-foreground);
  font-size: 0.75rem;
  font-weight: 400;
}

.sheet :global(.is-heading td) {
  padding-top: 0.7rem;
  border-top: 1px solid var(--border);
  color: var(--muted-foreground);
  font-size: 0.72rem;
  font-weight: 700;
  letter-spacing: 0.06em;
  text-transform: uppercase;
}

.sheet :global(.is-detail td) { color: var(--muted-foreground); }
.sheet :global(.is-price td) { padding-bottom: 0.7rem; font-weight: 700; }

.sheet :global(.is-total td) {
  padding-top: 0.7rem;
  border-top: 3px double var(--foreground);
  font-size: 1.15em;
  font-weight: 700;
}

button.label { display: inline; white-space: normal; text-align: start; }
button.label:hover { color: var(--primary-text); }

button.label :global(svg) {
  display: inline;
  width: 0.8em;
  height: 0.8em;
  margin-inline-start: 0.5em;
  color: var(--primary-text);
  vertical-align: baseline;
}

.add {
  margin-inline-start: 0.75rem;
  font-size: 0.8rem;
  text-decoration: none;
}
