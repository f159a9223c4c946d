.columns { --column-width: 18rem; --gap: 2rem; align-items: start; }
h3 { margin: 0.2rem 0 0.4rem; }
h3.past { margin-top: 1.25rem; }
.standings :global(td) { white-space: normal; }
.ours { color: var(--right); font-weight: 700; }
