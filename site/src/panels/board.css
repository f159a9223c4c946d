/* It has room for its longest sentence, and the browser doesn't scroll the page to follow its words,
   so that the board holds still as it changes. */
.prompt {
  display: flex;
  align-items: center;
  justify-content: space-between;
  gap: 1rem;
  min-height: 2.6rem;
  overflow-anchor: none;
}

.prompt p { margin: 0; line-height: 1.25; }

.cell {
  display: grid;
  gap: 1px;
  grid-template-columns: 1fr;
  justify-items: start;
  width: 100%;
  min-height: 0;
  padding: 4px 7px 0;
  border: 1.5px solid transparent;
  border-radius: 8px;
  cursor: pointer;
}

/* The note has no width of its own, and always the height of the longest, so that the columns and
   the rows hold still as it changes. */
.note { container-type: inline-size; width: 100%; }

.cell small {
  display: block;
  height: 2.1em;
  color: var(--muted-foreground);
  font-size: 0.76rem;
  line-height: 1.05;
  text-align: start;
  white-space: normal;
  text-wrap: balance;
}

@container (width < 80px) {
  .cell small { height: 3.15em; font-size: 0.7rem; }
}

.cell.ready { background: #ffffff0d; border-color: #ffffff1f; }
.cell:hover { background: var(--accent); }
.cell.teaching, .cell[aria-pressed="true"] { border-color: var(--right); }
.cell[aria-pressed="true"] { background: #ffc53d2b; }
.cell.offered { border-style: dashed; border-color: var(--money); background: #6fe0b01f; }
.cell.offered:hover { background: #6fe0b040; }
.cell.planned { border-color: #9d8cf5; background: #9d8cf524; }
.cell:is(.offered, .planned, .teaching) small { color: var(--foreground); }

.crowded { --bead-size: 8px; --bead-gap: 2px; }
.crowded .cell { padding-inline: 3px; }
.crowded .cell small { font-size: 0.7rem; }

/* The board is taller than a small window, and a refusal has to be seen from its last row. */
@media (width < 1000px) {
  .prompt { position: sticky; top: 0; z-index: 4; background: var(--background); }
}

/* On a phone, the beads go in two rows and the names shrink, so that every phrase fits. */
@media (width < 700px) {
  .prompt { min-height: 3.6rem; font-size: 0.9rem; }
  .board { --bead-size: 9px; --bead-gap: 2px; }
  .board :global(.beads) { flex-direction: column; }
  .board :global(:is(td, th)) { padding: 2px 1px; font-size: 0.85rem; }
  .board :global(.portrait) { display: none; }
  .board :global(.nameplate small) { max-width: 4.4rem; font-size: 0.72rem; white-space: normal; }
  .board :global(.tag) { display: block; margin: 0; }
  .cell { padding: 3px 4px 0; }
  .cell small, .crowded .cell small { font-size: 0.68rem; }
}

@media (width < 480px) {
  .crowded { --bead-size: 8px; }
  .crowded :global(:is(td, th)) { font-size: 0.78rem; }
  .crowded :global(.nameplate) { white-space: normal; }
  .crowded .cell { min-width: 46px; padding-inline: 2px; }
  .crowded .cell small { font-size: 0.64rem; }
}
