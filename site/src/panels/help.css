h2 { outline: none; }
ul { display: grid; gap: 0.45rem; padding: 0; list-style: none; }
li { margin: 0; }
b { color: var(--right); }
footer { display: flex; flex-wrap: wrap; justify-content: space-between; gap: 0.5rem; }

.legend {
  margin-block: 0.75rem;
  display: flex;
  align-items: center;
  gap: 0.75rem;
  padding: 0.5rem 0.75rem;
  border-radius: 8px;
  background: var(--background);
  font-size: 0.9rem;
}
