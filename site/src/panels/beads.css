/* The second bar goes under the first wherever there's no room beside it. */
.beads {
  display: inline-flex;
  flex: none;
  flex-wrap: wrap;
  gap: var(--bead-gap, 3px);
  padding-block: 1px;
}

.bar { display: flex; gap: inherit; }

i {
  --bead: #3d3568;
  width: var(--bead-size, 10px);
  height: var(--bead-size, 10px);
  border: 2px solid var(--bead);
  border-radius: 50%;
  background: var(--bead);
  transition: background 0.4s, border-color 0.4s;
}

.blank { scale: 0.6; }
.right { --bead: var(--right); }
.shaky .right { --bead: #b98f3e; }
.steady .right { box-shadow: 0 0 6px #ffc53d99; }

/* A mistake differs in shape as well as in color. */
.wrong { --bead: var(--wrong); border-radius: 1px; rotate: 45deg; scale: 0.9; }
.coming { background: transparent; }
