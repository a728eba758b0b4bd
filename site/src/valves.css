.valves { display: grid; flex: 1; grid-template-columns: repeat(4, minmax(0, 1fr)); gap: 0.5rem; }

button.valve {
  position: relative;
  flex-direction: column;
  gap: 0.125rem;
  padding: 0.375rem 0.125rem;
  border: 2px solid transparent;
}

.valve strong { font-size: 1.875rem; line-height: 1; }
.valve .street { display: grid; align-items: center; width: min-content; height: 2.2em; font-size: 0.875rem; font-weight: 500; line-height: 1.1; }
.valve small { color: inherit; font-size: 0.6875rem; letter-spacing: 0.03em; text-transform: uppercase; }
.valve.open small { color: var(--quiet); }
button.valve.shut { background: var(--shut); color: var(--night); }
button.valve.reopened { background: #14352a; color: var(--reopened); }
button.valve[aria-current="step"] { border-color: var(--night); box-shadow: 0 0 0 3px var(--ink); }

.flag { position: absolute; top: -4px; right: -4px; display: grid; padding: 0.25rem; border: 2px solid var(--night); border-radius: 50%; background: var(--doubt); color: var(--night); }
.valve .flag :global(svg) { width: 1rem; height: 1rem; }

@media (min-width: 52rem) {
  .valves { grid-template-columns: 1fr 1fr; }
  .valve .street { width: auto; height: auto; font-size: 1.0625rem; }
}
