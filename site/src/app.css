.app { display: flex; flex-direction: column; min-height: 100dvh; max-width: 36rem; margin: auto; background: var(--night); color: var(--ink); }
.settling, .settling :global(*) { pointer-events: none; }
main { display: flex; flex: 1; flex-direction: column; padding: 0.75rem; }
