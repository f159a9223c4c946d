text {
  fill: var(--right);
  font: 700 26px var(--font-heading);
  letter-spacing: 0.35em;
  text-anchor: middle;
}

@media (prefers-reduced-motion: no-preference) {
  .cheering .crowd { animation: jump 0.5s ease-in-out infinite; }
}

@keyframes jump { 50% { translate: 0 -4px; } }
