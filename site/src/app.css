.page {
  max-width: 82rem;
  margin-inline: auto;
  padding: 1rem clamp(0.5rem, 2vw, 1.5rem) 2rem;
}

.page,
main,
.details {
  display: grid;
  grid-template-columns: minmax(0, 1fr);
  gap: 1rem;
}

footer { font-size: 0.85em; text-align: center; }

/* The price and the closing day stay in reach, whichever figures are in view. */
@media screen and (min-width: 62rem) {
  main {
    grid-template-columns: 24rem minmax(0, 1fr);
    align-items: start;
  }

  .controls {
    position: sticky;
    top: 0.75rem;
    grid-area: 1 / 1 / span 2;
    max-height: calc(100dvh - 1.5rem);
    overflow-y: auto;
  }
}

/* When Chromium breaks a reordered grid across pages, it draws the rows over one another. */
@media print {
  .details { display: flex; flex-direction: column; }
}
