.nameplate {
  display: flex;
  align-items: center;
  gap: 0.6rem;
  line-height: 1.2;
  white-space: nowrap;
}

.nameplate small { display: block; color: var(--muted-foreground); font-size: 0.8rem; }
.tag { margin-inline-start: 0.5rem; color: var(--muted-foreground); font-size: 0.8rem; }
.tag.away { color: var(--money); font-weight: 600; }
.tag.lacking { color: var(--wrong); }
