.prompt { display: flex; align-items: center; justify-content: space-between; gap: 1rem; min-height: 2.4rem; }
.prompt p { margin: 0; }

.cell { display: grid; gap: 1px; justify-content: start; justify-items: start; width: 100%; min-height: 0; padding: 5px 7px 1px; border: 1.5px solid transparent; border-radius: 8px; cursor: pointer; }
.cell small { min-height: 1.3em; color: var(--muted-foreground); font-size: 0.76rem; line-height: 1.3; white-space: nowrap; }
.cell:hover { background: var(--accent); }
.cell.teaching, .cell[aria-pressed="true"] { border-color: var(--right); }
.cell[aria-pressed="true"] { background: #ffc53d2b; }
.cell.offered { border-style: dashed; border-color: var(--money); background: #6fe0b01f; }
.cell.offered:hover { background: #6fe0b040; }
.cell.planned { border-color: #9d8cf5; background: #9d8cf524; }
.cell:is(.offered, .planned, .teaching) small { color: var(--foreground); }
