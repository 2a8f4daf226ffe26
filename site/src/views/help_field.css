/* Half a row has no room for both a long figure and the choice, so this takes both of the terms'
   columns. offer_panel.css divides it where they have just one. */
.help {
  display: grid;
  grid-column: 1 / -1;
  grid-template-columns: subgrid;
  align-items: end;
}

.segmented button { flex: 1; }
