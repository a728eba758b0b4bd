@import "stet/look";

@palette { color: #5cc8f0 }

:root {
  --night: #0a1018;
  --surface: #131d29;
  --raised: #1e2c3c;
  --line: #33465b;
  --ink: #e4ecf3;
  --quiet: #9db0c3;
  --water: #5cc8f0; /* The flow, and the page's own accent. */
  --shut: #ffbe55; /* A valve is shut, or may be. */
  --reopened: #74dba5; /* A valve is open again, or they all are. */
  --leak: #ff8478; /* Where to listen. */
  --doubt: #cfaaff; /* A reason to doubt a figure: a rise, a doubtful row or a banner's warning. */
  --thumb: 4rem;
  --radius: 14px;
  --font-size: 1rem;
}

html, body { background: var(--night); color: var(--ink); }

/* A dragging glove shouldn't reload the page, and a double tap shouldn't zoom it. */
html { overscroll-behavior: none; touch-action: manipulation; font-variant-numeric: tabular-nums; }

/* Whatever takes the focus is scrolled clear of the tab bar. */
html { scroll-padding-bottom: 4.5rem; }

h1, h2, h3, p, ol, ul, dl, dd, figure { margin: 0; }
ol, ul { padding: 0; list-style: none; }
h2 { font-size: 1.1875rem; line-height: 1.25; }
.quiet { color: var(--quiet); }
.flagged { display: flex; align-items: center; gap: 0.375rem; color: var(--doubt); font-weight: 600; }
.return-loss { font-size: 0.9375rem; }
.doubtful { padding: 0.0625rem 0.375rem; border-radius: 0.25rem; background: var(--doubt); color: var(--night); font-weight: 700; }

button.big, .confirm-buttons button {
  min-height: var(--thumb);
  height: auto;
  padding: 0.25rem 1rem;
  gap: 0.5rem;
  border: 0;
  border-radius: var(--radius);
  background: var(--raised);
  color: var(--ink);
  font-size: 1.125rem;
  font-weight: 600;
  line-height: 1.2;
  white-space: normal;
  user-select: none;
}

button.big.primary, .confirm-buttons button.primary { background: var(--water); color: var(--night); }
button.big:disabled, button.big.primary:disabled { background: var(--surface); color: var(--quiet); opacity: 1; }
button.big.square { flex: none; width: var(--thumb); }
button.big svg { width: 1.75rem; height: 1.75rem; }
button:active:enabled { filter: brightness(1.25); }

.screen { display: flex; flex: 1; flex-direction: column; gap: 0.625rem; }
.actions { display: flex; gap: 0.5rem; }
.actions > button.big { flex: 1; padding-inline: 0.5rem; }
.actions > button.primary { flex: 1.5; }

/* A question sits under the thumb, and leaves the count of shut valves in sight. */
dialog { background: var(--surface); color: var(--ink); }
dialog::backdrop { background: linear-gradient(transparent 7rem, #000b 9rem); backdrop-filter: none; }
dialog.confirm { margin-block: auto 1rem; border: 1px solid var(--line); }
.confirm-buttons { display: grid; grid-template-columns: 1fr 1fr; gap: 0.75rem; }
dialog.confirm p { margin-top: 0.5rem; }

.toasts { --toasts-inset: 8rem 0.75rem auto auto; }
.toast { background: var(--raised); color: var(--ink); font-size: 1.0625rem; }
