.columns-key { display: flex; align-items: baseline; justify-content: space-between; }
ol { display: grid; gap: 0.5rem; }

.score {
  display: grid;
  grid-template-columns: 1.75rem 1fr auto;
  align-items: baseline;
  gap: 0.25rem 0.5rem;
  padding: 0.5rem 0.75rem 0.625rem;
  border: 1px solid transparent;
  border-radius: var(--radius);
  background: var(--surface);
  --tone: var(--water);
}

.score.worst { --tone: var(--leak); }
.score.rest { border: 1px dashed var(--line); background: none; --tone: var(--quiet); }
.score h3 { font-size: 1.1875rem; }
.score strong { color: var(--tone); font-size: 1.5rem; }
.score p, .bar { grid-column: 2 / -1; }
.rank, .working { color: var(--quiet); font-size: 0.875rem; }
.bar { height: 0.5rem; overflow: hidden; border-radius: 1rem; background: var(--raised); }
.bar div { height: 100%; background: var(--tone); }

.allowance { display: flex; align-items: center; justify-content: space-between; gap: 0.5rem; color: var(--quiet); text-align: center; }
.allowance strong { display: block; color: var(--ink); font-size: 1.5rem; }
