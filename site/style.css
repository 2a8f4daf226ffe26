@import "stet/look";

@palette { color: #1f6b4d; gray: warm }

:root {
  --font-heading: "Iowan Old Style", "Palatino Linotype", Palatino, Charter, "Liberation Serif", serif;
  --desk: light-dark(#f5f1e8, #151412);
  --seller: #23805a;
  --gain: light-dark(#17663f, #6fd3a0);
  --loss: light-dark(#a63d22, #f29b80);
  --caution: light-dark(#946200, #e8b84a);
}

body {
  background: var(--desk);
  font-variant-numeric: tabular-nums;
}

h2 {
  font-family: var(--font-heading);
  font-size: 1.45rem;
  margin: 0;
}

dialog h2 { margin-bottom: 1rem; overflow-wrap: anywhere; }
dialog .alert { scroll-margin-block: 6rem; }

/* Each part of the page is a sheet of paper on the desk. */
.panel {
  display: flex;
  flex-direction: column;
  gap: 1rem;
  min-width: 0;
  padding: clamp(1rem, 2vw, 1.5rem);
  border: 1px solid var(--border);
  border-radius: 0.875rem;
  background: var(--card);
}

.panel > header {
  display: flex;
  flex-wrap: wrap;
  align-items: center;
  justify-content: space-between;
  margin: 0;
  gap: 0.5rem 1rem;
}

@media screen {
  .print-only { display: none !important; }
}

@media print {
  :root { --font-size: 12px; font-size: 13px; background: white; }
  body { background: none; print-color-adjust: exact; }
  .screen-only { display: none !important; }
  .panel { gap: 0.5rem; padding: 0; border: 0; background: none; }
}
