.welcome { justify-content: center; gap: 0.75rem; }
h2 { font-size: 1.5rem; }
p { font-size: 1.0625rem; line-height: 1.4; }
h3 { margin-top: 0.5rem; font-size: 1.0625rem; }
button.earlier { flex-direction: column; align-items: start; gap: 0.125rem; text-align: start; }
.earlier small { color: var(--quiet); font-size: 0.9375rem; font-weight: 500; }
