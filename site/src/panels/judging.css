.columns { --gap: 2rem; align-items: start; }
h3 { margin: 0.2rem 0 0.4rem; }
h3.past { margin-top: 1.25rem; }
.ours { color: var(--right); font-weight: 700; }
