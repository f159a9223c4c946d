@property --filled { syntax: "<percentage>"; inherits: false; initial-value: 0%; }

.scorecard { display: grid; gap: 0.35rem; margin: 0; }

div {
  display: flex;
  align-items: center;
  justify-content: space-between;
  gap: 0.75rem;
  padding: 0.2rem 0 0.55rem;
}

.mark {
  background: linear-gradient(to right, var(--right) var(--filled), var(--accent) 0) bottom / 100% 5px no-repeat;
  transition: --filled 0.5s linear;
}

dt { margin: 0; color: var(--foreground); font-weight: 600; line-height: 1.25; }
dt small { display: block; color: var(--muted-foreground); font-weight: 400; }
dd { margin: 0; font-variant-numeric: tabular-nums; white-space: nowrap; }

.penalty dd { color: var(--wrong); }
.total { border-top: 1px solid var(--border); font-size: 1.25rem; }
.total dt { font-size: inherit; }
.total dd { color: var(--right); font-weight: 700; }
