.calendar {
  display: grid;
  gap: 0.2rem;
  margin-top: 0.4rem;
  text-align: center;
}

.month {
  display: flex;
  align-items: center;
  justify-content: space-between;
}

.days {
  display: grid;
  grid-template-columns: repeat(7, minmax(0, 1fr));
  gap: 2px;
}

.weekday {
  color: var(--muted-foreground);
  font-size: 0.72rem;
}

.day {
  display: grid;
  place-content: center;
  gap: 0;
  height: 2.25rem;
  border-radius: 0.375rem;
  background: var(--muted);
  line-height: 1.15;
  text-align: center;
}

.day small { color: var(--tone); font-size: 0.68rem; }
.day:hover { box-shadow: inset 0 0 0 2px var(--foreground); }

.gain { --tone: var(--gain); }
.loss { --tone: var(--loss); }

.gain,
.loss { background: color-mix(in srgb, var(--tone) 9%, var(--card)); }

.day[aria-pressed="true"] {
  background: var(--foreground);
  color: var(--card);
  font-weight: 700;
}
