rect { stroke: #17122e; stroke-width: 1.5; }
text { fill: #17122e; font-size: 11.5px; font-weight: 600; text-anchor: middle; }
.teacher text { font-weight: 800; }
.short { display: none; }

/* The words are as large as the names. A tag can grow taller for them, but has no room to widen. */
@media (width < 800px) {
  rect { scale: 1 1.2; }
  .full { display: none; }
  .short { display: inline; font-size: var(--name-size); letter-spacing: -0.03em; }
}
