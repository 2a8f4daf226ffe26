[data-part="loans"] { --part: #64748b; }
[data-part="commissions"] { --part: #e0a83c; }
[data-part="fees"] { --part: #9a6fc0; }
[data-part="credits"] { --part: #d9674a; }
[data-part="bills"] { --part: #6db7dd; }
[data-part="kept"] { --part: var(--seller); }

.summary {
  flex-direction: row;
  align-items: center;
  gap: clamp(1rem, 3vw, 2.5rem);
}

svg { flex: none; width: 36%; max-width: 19rem; height: auto; }
polygon[data-part] { fill: var(--part); }
.walls { fill: var(--muted); }
.chimney { fill: var(--foreground); }

.outline,
.trim {
  fill: none;
  stroke: var(--foreground);
  stroke-width: 2.5;
  stroke-linecap: round;
  stroke-linejoin: round;
}

.trim { stroke: #fffc; stroke-width: 2; }

.figures { display: grid; flex: 1; gap: 0.5rem; min-width: 0; }

h2 { container-type: inline-size; }

strong {
  display: block;
  color: var(--gain);
  font-size: min(clamp(2.2rem, 5vw, 3.6rem), 100cqi / var(--figure-width));
  letter-spacing: -0.02em;
  line-height: 1.1;
}

.short strong { color: var(--loss); }
p { margin: 0; color: var(--muted-foreground); overflow-wrap: anywhere; }
dl { display: block; margin: 0; }

dl > div {
  display: flex;
  flex-wrap: wrap;
  align-items: center;
  gap: 0 0.6rem;
  padding-block: 0.2rem;
  border-top: 1px solid var(--border);
}

dl > div::before {
  content: "";
  flex: none;
  width: 0.7rem;
  height: 0.7rem;
  border-radius: 3px;
  background: var(--part);
}

dt { flex: 1; color: inherit; }
dd { margin: 0 0 0 auto; white-space: nowrap; }

@media screen and (max-width: 36rem) {
  .summary { flex-wrap: wrap; gap: 0.75rem; }
  svg { width: 6rem; }
  .figures { display: contents; }
  .figures > :global(*) { flex: 1 100%; }

  /* A long figure goes under the house, where it needn't shrink so far. */
  .figures > h2 { flex-basis: calc(var(--figure-width) * 1.25rem); font-size: 1.15rem; }
}
