.offers {
  gap: 0.75rem;
  padding: 0.5rem 1.125rem 0.75rem;
}

/* A tab is never narrower than its figure, so this wraps if there's no room for them all. */
.tab-row {
  display: flex;
  flex-wrap: wrap;
  align-items: center;
  gap: 0.25rem;
}

.tab-row :global([role="tablist"]) {
  flex: auto;
  flex-wrap: wrap;
  gap: 0;
  min-width: 0;
}

.tab-row :global([role="tab"]) {
  flex: 1;
  flex-direction: column;
  gap: 0;
  min-width: min-content;
  height: auto;
  padding: 0.5rem 0.25rem;
}

.tab-row b {
  contain: inline-size;
  align-self: stretch;
  overflow: hidden;
  text-overflow: ellipsis;
}

.offers :global([role="tabpanel"]) { margin: 0; padding: 0; }

.terms {
  display: grid;
  grid-template-columns: repeat(2, minmax(0, 1fr));
  align-items: start;
  gap: 0.6rem 0.75rem;
}

.price,
.closing,
.buyer,
.remove { grid-column: 1 / -1; }

.price :global(.input),
.price :global(.input input) {
  font-size: 1.35rem;
  font-weight: 700;
}

.remove { color: var(--muted-foreground); }

/* This is just under 375 px. On a narrower phone, half a row can't hold the longest amount. */
@media (max-width: 23.4rem) {
  .tab-row small { font-size: 0.75rem; }
  .terms { grid-template-columns: minmax(0, 1fr); }
  .terms :global(.help) { grid-template-columns: minmax(0, 1fr) 6.25rem; column-gap: 0.75rem; }
}
