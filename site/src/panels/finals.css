p { margin: 0; }
button { white-space: normal; }

.tally { color: var(--right); font-size: 1.3rem; font-variant-numeric: tabular-nums; }
.tally span { color: var(--wrong); }

.result {
  display: grid;
  justify-items: center;
  gap: 0.4rem;
  padding-block: 0.4rem;
  text-align: center;
}

.result :global(svg) { width: 3rem; height: 3rem; color: var(--right); }
