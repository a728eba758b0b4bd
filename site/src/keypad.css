.heading { display: flex; align-items: center; justify-content: space-between; gap: 0.5rem; }
.heading h2 { font-size: 1.5rem; }

.meter {
  display: flex;
  align-items: baseline;
  gap: 0.375rem;
  padding: 0.375rem 0.875rem;
  border: 1px solid var(--line);
  border-radius: var(--radius);
  background: #05090e;
  white-space: nowrap;
}

output { font-size: 2.5rem; font-weight: 600; }
output.blank { color: var(--line); }
.preview { margin-left: auto; color: var(--water); font-weight: 600; }
.preview :global(svg) { margin-right: 0.25rem; }
.preview.risen { color: var(--doubt); }
.keys { display: grid; flex: 1; grid-template-columns: repeat(3, 1fr); gap: 0.5rem; }
.keys button.big { min-height: 3.5rem; font-size: 2rem; font-weight: 500; }
.radio { display: flex; align-items: center; gap: 0.5rem; color: var(--water); font-size: 1.25rem; font-weight: 600; }

@media (max-height: 44rem) {
  .screen { gap: 0.375rem; }
  .meter { padding-block: 0; }
  output { line-height: 1.3; }
  .keys { gap: 0.375rem; }
}
