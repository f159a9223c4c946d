.prompt {
  display: flex;
  align-items: center;
  justify-content: space-between;
  gap: 1rem;
  min-height: 2.4rem;
}

.prompt p { margin: 0; padding-block: 0.3rem; }

.cell {
  display: grid;
  gap: 1px;
  grid-template-columns: 1fr;
  justify-items: start;
  width: 100%;
  min-height: 0;
  padding: 5px 7px 1px;
  border: 1.5px solid transparent;
  border-radius: 8px;
  cursor: pointer;
}

/* The note is given no width of its own, so that the columns hold still as it changes. */
.cell small {
  width: 0;
  min-width: 100%;
  min-height: 1.3em;
  color: var(--muted-foreground);
  font-size: 0.76rem;
  line-height: 1.3;
  text-align: start;
  white-space: normal;
}

.cell.ready { background: #ffffff0d; border-color: #ffffff1f; }
.cell:hover { background: var(--accent); }
.cell.teaching, .cell[aria-pressed="true"] { border-color: var(--right); }
.cell[aria-pressed="true"] { background: #ffc53d2b; }
.cell.offered { border-style: dashed; border-color: var(--money); background: #6fe0b01f; }
.cell.offered:hover { background: #6fe0b040; }
.cell.planned { border-color: #9d8cf5; background: #9d8cf524; }
.cell:is(.offered, .planned, .teaching) small { color: var(--foreground); }

.crowded { --bead-size: 8px; --bead-gap: 2px; }
.crowded .cell { padding-inline: 4px; }

/* On a phone, the beads go in two rows and the names shrink, so that every phrase fits. */
@media (width < 700px) {
  .board { --bead-size: 9px; --bead-gap: 2px; }
  .board :global(.beads) { flex-direction: column; }
  .board :global(:is(td, th)) { padding: 2px 1px; font-size: 0.85rem; }
  .board :global(.portrait) { display: none; }
  .board :global(.nameplate small) { max-width: 4.4rem; font-size: 0.72rem; white-space: normal; }
  .board :global(.tag) { display: block; margin: 0; }
  .cell { align-content: center; min-height: 3.6rem; padding: 3px 4px 1px; }
  .cell small { font-size: 0.68rem; line-height: 1.1; }
}

@media (width < 480px) {
  .crowded { --bead-size: 8px; }
  .crowded :global(:is(td, th)) { font-size: 0.78rem; }
  .crowded :global(.nameplate) { white-space: normal; }
  .crowded .cell { min-width: 46px; padding-inline: 2px; }
  .crowded .cell small { font-size: 0.64rem; }
}
