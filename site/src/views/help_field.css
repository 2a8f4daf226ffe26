/* Half a row has no room for both a long figure and the choice. */
.help {
  display: grid;
  grid-column: 1 / -1;
  grid-template-columns: subgrid;
  align-items: end;
}

.segmented button { flex: 1; }

@media (max-width: 23.4rem) {
  .help { grid-template-columns: minmax(0, 1fr) 6.25rem; column-gap: 0.75rem; }
}
