header {
  position: sticky;
  top: 0;
  z-index: 2;
  display: grid;
  grid-template: "figure title" 1fr "figure unit" auto "figure supply" 1.4fr / auto 1fr;
  column-gap: 1rem;
  padding: 0.25rem 1rem;
  border-bottom: 1px solid var(--line);
  background: var(--night);
  --tone: var(--reopened);
}

header.any-shut, header.may-be-dry { --tone: var(--shut); }
.count { display: contents; color: var(--tone); }
.count strong { grid-area: figure; font-size: 7rem; font-weight: 700; line-height: 1; }
.count span { grid-area: unit; font-size: 1.75rem; font-weight: 700; line-height: 1.15; }

h1 {
  grid-area: title;
  align-self: end;
  color: var(--quiet);
  font-size: 0.75rem;
  font-weight: 600;
  letter-spacing: 0.09em;
  text-transform: uppercase;
}

.supply { grid-area: supply; color: var(--quiet); font-size: 0.9375rem; line-height: 1.25; }
.supply span { display: block; }
.caution { color: var(--shut); font-weight: 700; }
mark { padding: 0.0625rem 0.375rem; border-radius: 0.25rem; background: var(--water); color: var(--night); }
