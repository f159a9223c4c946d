ul { margin: 0; padding: 0; list-style: none; }

li {
  display: flex;
  flex-wrap: wrap;
  align-items: center;
  gap: 0.3rem 0.75rem;
  margin: 0;
  padding-block: 0.5rem;
  border-top: 1px solid var(--border);
}

li div { flex: 1 1 16rem; }
li p { margin: 0; color: var(--muted-foreground); font-size: 0.9rem; }

strong::before { content: "◆ "; color: var(--wrong); }

.carriers { display: flex; flex-wrap: wrap; padding-inline-start: 0.5rem; }
.carriers :global(.portrait) { margin-inline-start: -0.5rem; border: 2px solid var(--wrong); }
