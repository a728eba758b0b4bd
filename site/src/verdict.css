.verdict {
  display: flex;
  align-items: center;
  gap: 0.75rem;
  padding: 0.5rem 0.875rem;
  border-radius: var(--radius);
  background: var(--surface);
  color: var(--water);
}

.verdict.found { background: #35191b; color: var(--leak); }
.verdict > :global(svg) { flex: none; width: 1.875rem; height: 1.875rem; }
p { color: var(--ink); font-size: 0.9375rem; line-height: 1.3; }
p.risen { color: var(--risen); }
