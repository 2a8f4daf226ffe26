article {
  display: grid;
  gap: 0.6rem;
  padding-top: 0.9rem;
  border-top: 1px solid var(--border);
}

h3,
.shares {
  display: flex;
  flex-wrap: wrap;
  justify-content: space-between;
  gap: 0 1rem;
  margin: 0;
  overflow-wrap: anywhere;
}

h3 { font-size: 1.05em; }
p, small { margin: 0; color: var(--muted-foreground); overflow-wrap: anywhere; }

.strip { display: grid; gap: 0.3rem; }
.shares { font-size: 0.9em; }

.bar { display: flex; height: 1.1rem; }
.seller { background: var(--seller); }
.buyer { background: light-dark(#b5d9ec, #44708a); }

.cut {
  width: 3px;
  margin-block: -0.25rem;
  border-radius: 2px;
  background: var(--foreground);
}
