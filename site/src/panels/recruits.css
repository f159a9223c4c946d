ul {
  display: grid;
  grid-template-columns: repeat(auto-fill, minmax(14rem, 1fr));
  gap: 0.75rem;
  margin: 0;
  padding: 0;
  list-style: none;
  outline: none;
}

li.panel { justify-items: center; gap: 0.2rem; margin: 0; text-align: center; }
li :global(.portrait) { width: 4.5rem; height: 4.5rem; }
h3, li p { margin: 0; }
button { margin-top: 0.5rem; }
