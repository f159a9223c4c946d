.roll { flex: 0 1 min(32rem, 50%); min-width: 0; border-radius: 6px; background: var(--background); }
.playhead { fill: #ffffff1c; }

path { stroke-width: 4.5; stroke-linecap: round; }
.written { stroke: #4a4180; }
.right { stroke: var(--right); }
.wrong { stroke: var(--wrong); stroke-width: 6.5; stroke-linecap: square; }

@media (width < 800px) {
  .roll { order: 1; flex-basis: 100%; height: 2rem; }
}
