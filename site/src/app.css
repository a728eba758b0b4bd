.app { display: flex; flex-direction: column; min-height: 100dvh; max-width: 36rem; margin: auto; background: var(--night); color: var(--ink); }
.settling, .settling :global(*) { pointer-events: none; }
main { display: flex; flex: 1; flex-direction: column; gap: 0.625rem; padding: 0.75rem; }

/* On a phone, the map takes whatever height the buttons leave. */
.map-frame { position: relative; display: none; flex: 1; min-height: 15rem; }
.under-way .map-frame { min-height: 8rem; }
.with-map .map-frame { display: block; }
.work { outline: none; }
.with-map .work { flex: none; }

/* Like a question, it sits under the thumb and leaves the count in sight. */
.open-again { margin-block: auto 1rem; border: 1px solid var(--line); }
.open-again h2 { color: var(--shut); font-size: 1.5rem; }
.open-again p { margin-block: 0.5rem 1.25rem; }

.tab-bar {
  position: sticky;
  bottom: 0;
  display: flex;
  gap: 0;
  margin: 0 -0.75rem -0.75rem;
  border: 0;
  border-top: 1px solid var(--line);
  box-shadow: none;
  background: var(--night);
}

.tab-bar :global([role="tab"]) {
  flex: 1;
  justify-content: center;
  height: 3.75rem;
  margin: 0;
  border: 0;
  border-radius: 0;
  color: var(--quiet);
  font-size: 1.0625rem;
  font-weight: 600;
}

.tab-bar :global([aria-selected="true"]) { box-shadow: inset 0 3px var(--water); color: var(--water); }

/* A short phone has no height to spare, so the buttons come first and the map is below them. */
@media (max-height: 50rem) and (max-width: 51.99rem) {
  .under-way.with-map { padding-bottom: 4.5rem; }
  .under-way .map-frame { order: 1; flex: none; aspect-ratio: 380 / 262; }
  .with-map .tab-bar { position: fixed; z-index: 1; inset-inline: 0; margin: 0; }

  /* A long banner can push the last row of buttons under the tab bar, but not the valves. */
  .under-way.with-map .work { max-height: max(100dvh - 8rem, 27rem); }
}

@media (min-width: 52rem) {
  .app { max-width: 76rem; }
  main { display: grid; grid-template-columns: 1fr 27rem; gap: 2.5rem; }
  .map-frame { position: sticky; top: 8.5rem; display: block; height: calc(100dvh - 9.5rem); }
  .tab-bar { margin-inline: 0; }
}
