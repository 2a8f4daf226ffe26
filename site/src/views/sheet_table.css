.sheet :global(tr) { --row-background: var(--card); }

.sheet :global(th) {
  background: var(--card);
  color: var(--foreground);
  font-size: 1em;
  font-weight: 700;
  white-space: normal;
  overflow-wrap: anywhere;
}

.sheet :global(td) {
  height: auto;
  padding-block: 0.3rem;
  border: 0;
  vertical-align: baseline;
}

.sheet :global(td:first-child) {
  min-width: 10rem;
  white-space: normal;
  overflow-wrap: anywhere;
}

small {
  display: block;
  color: var(--muted-foreground);
  font-size: 0.75rem;
  font-weight: 400;
  text-wrap: balance;
}

.sheet :global(.is-heading td) {
  padding-top: 0.7rem;
  border-top: 1px solid var(--border);
  color: var(--muted-foreground);
  font-size: 0.72rem;
  font-weight: 700;
  letter-spacing: 0.06em;
  text-transform: uppercase;
}

.sheet :global(.is-detail td) { color: var(--muted-foreground); }
.sheet :global(.is-price td) { padding-bottom: 0.7rem; font-weight: 700; }

.sheet :global(.is-total td) {
  padding-top: 0.7rem;
  border-top: 3px double var(--foreground);
  font-size: 1.15em;
  font-weight: 700;
}

/* A warning wraps between its words, so its column is wide enough for each figure in it. */
.sheet :global(.warning) {
  display: block;
  max-width: 9rem;
  margin-inline-start: auto;
  padding: 0.3rem;
  font-size: 0.75rem;
  font-weight: 400;
  text-align: start;
  white-space: normal;
  overflow-wrap: break-word;
}

/* A line sets the money that comes later apart from the money at closing. */
.sheet :global(tr:not(.is-later) + .is-later td) { border-top: 1px solid var(--border); }
.sheet :global(.is-later td + td small) { color: var(--gain); font-weight: 700; }

button.label { display: inline; white-space: normal; text-align: start; }
button.label:hover { color: var(--primary-text); }

button.label :global(svg) {
  display: inline;
  width: 0.8em;
  height: 0.8em;
  margin-inline-start: 0.5em;
  color: var(--primary-text);
  vertical-align: baseline;
}

.add {
  margin-inline-start: 0.75rem;
  font-size: 0.8rem;
  text-decoration: none;
}

/* The sheet has three layouts: wide, narrow and stacked. Which it gets depends on the room that its
   figures need, from the --offers and --figure-width that sheet_table.stet sets.

   A query can't read a variable, but its `em` is the container's font size. So that's set to the
   width that a row's figures need for each rem of their own font size. A gap doesn't shrink with
   them, so it counts for as much as it does at the least size. The queries have no sums, since the
   tests' simulated browser can't read those. */
.room {
  /* Both are in rems. */
  --figure-gap: 0.25;
  --least-font-size: 0.75;

  --column-need: calc(var(--figure-width) + var(--figure-gap) / var(--least-font-size));
  container: sheet / inline-size;
  font-size: calc(var(--offers) * var(--column-need) * 1rem);
}

/* The table takes back the size of the text around it. */
@property --text-size { syntax: "<length>"; inherits: true; initial-value: 16px; }
.sheet { --text-size: 1em; }
.room > :global(*) { font-size: var(--text-size); }

.sheet :global(:is(.is-price, .is-line, .is-total, .is-later) td + td > span) { white-space: nowrap; }

/* Wide: the labels have a column, and that of the offer that's being edited is tinted. */
@media screen {
  .sheet :global(tr) { --chosen-background: var(--desk); }
  .sheet :global(tr > :last-child) { padding-inline-end: 0.75rem; }

  [data-chosen="0"] :global(tr > :nth-child(2)),
  [data-chosen="1"] :global(tr > :nth-child(3)),
  [data-chosen="2"] :global(tr > :nth-child(4)) { background: var(--chosen-background); }
}

/* A small phone has no room to spare at the sheet's edges. */
@media (max-width: 24rem) {
  .sheet { padding-inline: 0.5rem; }
  .sheet :global(tr > *) { box-shadow: none; }
}

/* Narrow: each label goes above its figures, so that three offers still fit side by side, and no
   column is tinted. The wide layout needs 38rem for three offers of just under $1 million. That's
   1.76 times the width of their figures, and longer figures get the same proportion. */
@container sheet (width < 38rem) or (width < 1.76em) {
  .sheet :global(:is(table, thead, tbody)) { display: block; min-width: 0; }

  .sheet :global(tr) {
    --chosen-background: var(--row-background);
    display: flex;
    flex-wrap: wrap;
    height: auto;
  }

  .sheet :global(tr > *) {
    flex: 1;
    min-width: 0;
    height: auto;
    overflow: visible;
    white-space: normal;
  }

  .sheet .room :global(tr > *) { padding-inline: calc(var(--figure-gap) * 1rem / 2); }
  .sheet :global(tr > td:first-child) { flex-basis: 100%; padding-bottom: 0; }

  /* The figures shrink to fit their columns. */
  .sheet .room :global(td + td) {
    padding-block: 0 0.5rem;
    font-size: min(1em, (100cqi / var(--offers) - var(--figure-gap) * 1rem) / var(--figure-width));
  }

  .sheet :global(:is(th:first-child, .is-heading td + td)) { display: none; }
  .sheet :global(.is-total td + td) { border: 0; }
  .sheet :global(tr:not(.is-later) + .is-later td + td) { border: 0; }
  .sheet :global(td:first-child small) { display: inline; margin-inline-start: 0.4rem; }
}

/* Stacked: if that would take the figures under --least-font-size, which the query has to repeat,
   then each has a line of its own, after its offer's name. */
@container sheet (width < 0.75em) {
  .sheet :global(thead) { display: none; }

  .sheet .room :global(td + td) {
    flex-basis: 100%;
    padding-bottom: 0.2rem;
    font-size: min(1em, 100cqi / var(--figure-width));
  }

  .sheet :global(td + td::before) {
    content: attr(data-label);
    float: left;
    padding-inline: 0.75rem;
    color: var(--muted-foreground);
    font-weight: 400;
    text-align: start;
    overflow-wrap: anywhere;
  }
}
