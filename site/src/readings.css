.summary { padding: 0.75rem; border-radius: var(--radius); background: var(--surface); }
.balance { display: flex; margin-top: 0.5rem; padding-top: 0.5rem; border-top: 1px solid var(--line); gap: 0; text-align: center; }
.balance div { position: relative; display: block; flex: 1; }
.balance dt { color: var(--quiet); font-size: 0.875rem; }
.balance dd { font-size: 1.5rem; font-weight: 700; }
.balance div::before { position: absolute; bottom: 0; left: -0.3em; color: var(--quiet); font-size: 1.5rem; }
.balance div:nth-child(2)::before { content: "+"; }
.balance div:nth-child(3)::before { content: "="; }

ol { display: grid; gap: 0.5rem; }

button.reading {
  display: grid;
  grid-template-columns: 1fr auto;
  align-content: center;
  align-items: baseline;
  gap: 0 0.5rem;
  width: 100%;
  text-align: start;
}

.reading > :nth-child(even) { justify-self: end; }
.reading strong { font-size: 1.5rem; }
.reading small { color: var(--quiet); font-size: 0.9375rem; font-weight: 500; }
.reading small.flagged { color: var(--doubt); font-weight: 700; }
.reading .flagged :global(svg) { width: 1rem; height: 1rem; }

/* A return flow is joined to the foot of its reading. */
button.reading:not(:last-child) { border-end-start-radius: 0; border-end-end-radius: 0; }
button.big.return-flow { width: 100%; border-start-start-radius: 0; border-start-end-radius: 0; background: var(--surface); }
.return-flow strong { margin-inline-start: auto; font-size: 1.5rem; }
.return-flow :global(svg) { color: var(--quiet); }

/* It stands apart, so that a glove doesn't catch it from the button above. */
.scrap { display: grid; gap: 0.5rem; margin-top: auto; padding-top: 1rem; text-align: center; }
