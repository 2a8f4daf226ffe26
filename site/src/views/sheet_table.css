.sheet :global(tr) { --row-background: var(--card); }

.sheet :global(th) {
  background: var(--card);
  color: var(--foreground);
  font-size: 1em;
  font-weight: 700;
  white-space: normal;
  overflow-wrap: anywhere;
}

.sheet :global(td) {
  height: auto;
  padding-block: 0.3rem;
  border: 0;
  vertical-align: baseline;
}

.sheet :global(td:first-child) {
  min-width: 10rem;
  white-space: normal;
  overflow-wrap: anywhere;
}

small {
  display: block;
  color: var(--muted-foreground);
  font-size: 0.75rem;
  font-weight: 400;
  text-wrap: balance;
}

.sheet :global(.is-heading td) {
  padding-top: 0.7rem;
  border-top: 1px solid var(--border);
  color: var(--muted-foreground);
  font-size: 0.72rem;
  font-weight: 700;
  letter-spacing: 0.06em;
  text-transform: uppercase;
}

.sheet :global(.is-detail td) { color: var(--muted-foreground); }
.sheet :global(.is-price td) { padding-bottom: 0.7rem; font-weight: 700; }

.sheet :global(.is-total td) {
  padding-top: 0.7rem;
  border-top: 3px double var(--foreground);
  font-size: 1.15em;
  font-weight: 700;
}

/* A warning wraps between its words, so its column is wide enough for each figure in it. */
.sheet :global(.warning) {
  display: block;
  max-width: 9rem;
  margin-inline-start: auto;
  padding: 0.3rem;
  font-size: 0.75rem;
  font-weight: 400;
  text-align: start;
  white-space: normal;
  overflow-wrap: break-word;
}

/* A line sets the money that comes later apart from the money at closing. */
.sheet :global(tr:not(.is-later) + .is-later td) { border-top: 1px solid var(--border); }
.sheet :global(.is-later td + td small) { color: var(--gain); font-weight: 700; }

button.label { display: inline; white-space: normal; text-align: start; }
button.label:hover { color: var(--primary-text); }

button.label :global(svg) {
  display: inline;
  width: 0.8em;
  height: 0.8em;
  margin-inline-start: 0.5em;
  color: var(--primary-text);
  vertical-align: baseline;
}

.add {
  margin-inline-start: 0.75rem;
  font-size: 0.8rem;
  text-decoration: none;
}

/* A query can't read a variable, but its `em` is the container's font size. So in those below, 1em
   is how wide a row's figures and their gaps are, at a font size of 1rem. */
.room {
  container: sheet / inline-size;
  font-size: calc(var(--offers) * (var(--figure-width) + 1 / 3) * 1rem);
}

/* The table takes back the size of the text around it. */
@property --text-size { syntax: "<length>"; inherits: true; initial-value: 16px; }
.sheet { --text-size: 1em; }
.room > :global(*) { font-size: var(--text-size); }

.sheet :global(:is(.is-price, .is-line, .is-total, .is-later) td + td > span) { white-space: nowrap; }

/* The column of the offer that's being edited is tinted. */
@media screen {
  @container sheet (width >= 38rem) and (width >= 1.76em) {
    .sheet :global(tr > :last-child) { padding-inline-end: 0.75rem; }

    [data-chosen="0"] :global(tr > :nth-child(2)),
    [data-chosen="1"] :global(tr > :nth-child(3)),
    [data-chosen="2"] :global(tr > :nth-child(4)) { background: var(--desk); }
  }
}

@media (max-width: 24rem) {
  .sheet { padding-inline: 0.5rem; }
  .sheet :global(tr > *) { box-shadow: none; }
}

/* With less room, each label goes above its figures, so that three offers still fit side by side. */
@container sheet (width < 38rem) or (width < 1.76em) {
  .sheet :global(:is(table, thead, tbody)) { display: block; min-width: 0; }
  .sheet :global(tr) { display: flex; flex-wrap: wrap; height: auto; }

  .sheet :global(tr > *) {
    flex: 1;
    min-width: 0;
    height: auto;
    padding-inline: 0.125rem;
    overflow: visible;
    white-space: normal;
  }

  .sheet :global(tr > td:first-child) { flex-basis: 100%; padding-bottom: 0; }

  /* The figures shrink to fit their columns. */
  .sheet .room :global(td + td) {
    padding-block: 0 0.5rem;
    font-size: min(1em, (100cqi / var(--offers) - 0.25rem) / var(--figure-width));
  }

  .sheet :global(:is(th:first-child, .is-heading td + td)) { display: none; }
  .sheet :global(.is-total td + td) { border: 0; }
  .sheet :global(tr:not(.is-later) + .is-later td + td) { border: 0; }
  .sheet :global(td:first-child small) { display: inline; margin-inline-start: 0.4rem; }
}

/* If that would take them under 0.75rem, each has a line of its own, after its offer's name. */
@container sheet (width < 0.75em) {
  .sheet :global(thead) { display: none; }

  .sheet .room :global(td + td) {
    flex-basis: 100%;
    padding-bottom: 0.2rem;
    font-size: min(1em, 100cqi / var(--figure-width));
  }

  .sheet :global(td + td::before) {
    content: attr(data-label);
    float: left;
    padding-inline: 0.75rem;
    color: var(--muted-foreground);
    font-weight: 400;
    text-align: start;
    overflow-wrap: anywhere;
  }
}
