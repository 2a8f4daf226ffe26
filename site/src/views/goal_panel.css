.choices {
  display: grid;
  grid-template-columns: minmax(0, 10rem) 6.5rem;
  align-items: start;
  gap: 0.75rem;
}

ul {
  display: flex;
  flex-wrap: wrap;
  gap: 0.75rem;
  margin: 0;
  padding: 0;
}

/* A card is never narrower than its figures. */
li {
  display: flex;
  flex: 1 10rem;
  flex-direction: column;
  align-items: start;
  max-width: 100%;
  margin: 0;
  padding: 0.75rem 1rem;
  border-radius: 0.625rem;
  background: var(--desk);
}

b { overflow-wrap: anywhere; }

strong {
  font-family: var(--font-heading);
  font-size: 1.9em;
  line-height: 1.2;
}

li p { margin: 0; }
li p:not(.danger) { color: var(--muted-foreground); }

li button {
  margin-top: 0.5rem;
  border: 1px solid var(--border);
  background: var(--card);
}

li button:enabled:hover { border-color: var(--foreground); }

/* On paper, the sheet comes first. */
@media print {
  .goal { order: 1; break-inside: avoid; }
}
