.choices {
  display: grid;
  grid-template-columns: 10rem 6.5rem;
  align-items: start;
  gap: 0.75rem;
}

ul {
  display: grid;
  grid-template-columns: repeat(auto-fit, minmax(10rem, 1fr));
  gap: 0.75rem;
  margin: 0;
  padding: 0;
}

li {
  display: grid;
  align-content: start;
  justify-items: start;
  margin: 0;
  padding: 0.75rem 1rem;
  border-radius: 0.625rem;
  background: var(--desk);
  overflow-wrap: anywhere;
}

strong {
  font-family: var(--font-heading);
  font-size: 1.9em;
  line-height: 1.2;
}

li p { margin: 0; }
li p:not(.danger) { color: var(--muted-foreground); }

li button {
  margin-top: 0.5rem;
  border: 1px solid var(--border);
  background: var(--card);
}

li button:enabled:hover { border-color: var(--foreground); }

/* On paper, the sheet comes first. */
@media print {
  .goal { order: 1; break-inside: avoid; }
}
