.beads { display: inline-flex; gap: 3px; align-items: center; height: 12px; }

i { --bead: #3d3568; width: 10px; height: 10px; border: 2px solid var(--bead); border-radius: 50%; background: var(--bead); transition: background 0.4s, border-color 0.4s; }
.blank { scale: 0.6; }
.right { --bead: var(--right); }
.shaky .right { --bead: #b98f3e; }
.steady .right { box-shadow: 0 0 6px #ffc53d99; }

/* A mistake differs in shape as well as in color. */
.wrong { --bead: var(--wrong); border-radius: 1px; rotate: 45deg; scale: 0.9; }
.coming { background: transparent; }
