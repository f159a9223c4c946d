.calendar { display: grid; grid-template-columns: repeat(12, minmax(0, 1fr)); gap: 3px; }

.calendar button {
  display: grid;
  gap: 0;
  justify-content: center;
  min-width: 0;
  padding: 4px 0 1px;
  border: 1.5px solid var(--border);
  border-radius: 7px;
  font-size: 0.85rem;
  line-height: 1.1;
  text-align: center;
  cursor: pointer;
}

.calendar small { min-height: 1.1em; color: var(--money); font-weight: 700; }
.calendar .past { background: var(--accent); }

.calendar [aria-current="true"] {
  border-color: var(--right);
  color: var(--right);
  font-weight: 700;
}

.calendar [aria-pressed="true"] { box-shadow: 0 3px 0 #9d8cf5; }

header { display: flex; align-items: center; justify-content: space-between; }
h3, p { margin: 0; }
p { font-size: 0.88rem; line-height: 1.3; }
.coming { color: var(--muted-foreground); }

.report { display: grid; gap: 0.5rem; margin: 0; padding: 0; list-style: none; }
li { display: flex; align-items: center; justify-content: space-between; gap: 0.5rem; margin: 0; }

.mended { padding-inline: 0.75rem 1.7rem; }
.mended, .replay { --bead-size: 8px; --bead-gap: 2px; }

.replay {
  display: flex;
  flex: none;
  align-items: center;
  gap: 0.3rem;
  width: auto;
  padding: 0.4rem;
  border-radius: 7px;
  font-size: 0.88rem;
  cursor: pointer;
}

.replay:hover { background: var(--accent); }
