.banner {
  display: grid;
  grid-template-columns: auto 1fr;
  align-items: center;
  gap: 0.75rem;
  padding: 0.5rem 0.875rem;
  border-radius: var(--radius);
  color: var(--water);
  --ground: var(--surface);

  /* Its foot glows while there's more to scroll to. The first layer covers that at the end. */
  overflow-y: auto;
  scrollbar-color: var(--doubt) transparent;
  background:
    linear-gradient(var(--ground) 0 0) bottom / 100% 1.5rem no-repeat local,
    linear-gradient(transparent, var(--doubt)) bottom / 100% 0.75rem no-repeat,
    var(--ground);
}

.banner.found { --ground: #35191b; color: var(--leak); }
.banner > :global(svg) { width: 1.875rem; height: 1.875rem; }
p { color: var(--ink); font-size: 0.9375rem; line-height: 1.3; }
p.banner-warning { color: var(--doubt); }
