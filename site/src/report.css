.report[open] {
  display: flex;
  flex-direction: column;
  gap: 0.75rem;
  width: min(100vw - 1rem, 32rem);
  max-width: none;
  max-height: calc(100dvh - 8.5rem);
  margin-block: auto 0.5rem;
  padding: 0.75rem;
  border: 1px solid var(--line);
}

.contents { overflow-y: auto; --background: var(--surface); --card: var(--surface); }
.contents p { margin-bottom: 0.5rem; }
h2 { font-size: 1.5rem; }
.contents :global(:is(td, th)) { padding-inline: 0.5rem; background: var(--surface); font-size: 1rem; }
.losses { margin-bottom: 1rem; }
.returns { margin-top: 1rem; }
.return-loss span { white-space: nowrap; }

/* A table's frame would stick out on each side, and let the report slide sideways. */
.losses, .log, .returns { margin-inline: 0; padding-inline: 0; }

/* A long name wraps, so that its figures stay on a small phone's screen. */
.losses :global(:is(td, th):first-child) { white-space: normal; }

/* A date goes above its time, and "(rose)" below its flow, so that the log fits there too. */
.log :global(:is(td, th)) { padding-inline: 0.5rem 0; font-size: 0.9375rem; }
.log :global(td) { white-space: normal; text-wrap: balance; }
.log :global(th:is(:nth-child(2), :nth-child(3))) { width: 33%; }
