.pan, .tuning, .upkeep { display: flex; align-items: center; gap: 0.5rem; }
.pan, .tuning { color: var(--muted-foreground); font-size: 0.88rem; }

/* The words go under their picture wherever there's no room beside it. */
.pan, .tuning { flex-wrap: wrap; row-gap: 0; }
.pan, .tuning, .muted { white-space: normal; }

.gauge { width: 4.5rem; height: 6px; border-radius: 3px; background: var(--accent); }

.gauge i {
  display: block;
  height: 100%;
  border-radius: 3px;
  background: var(--right);
  transition: width 0.4s;
}

[data-state="sweet"] i { background: var(--money); }
[data-state="sour"] i { background: var(--wrong); }

.loan { display: flex; flex-wrap: wrap; align-items: center; gap: 0.15rem 0.5rem; white-space: normal; }
.loan span { color: var(--right); font-size: 0.88rem; }

.deal { padding-block: 0.25rem; line-height: 1.25; }
.deal small { display: block; color: var(--muted-foreground); }

.tune-all { margin-top: 0.75rem; }
