.scene { --name-size: 13px; display: block; width: 100%; aspect-ratio: 1200 / 300; }

text {
  fill: #fff6e3;
  font-size: var(--name-size);
  font-weight: 600;
  text-anchor: middle;
  stroke: #17122e;
  stroke-width: 3px;
  stroke-opacity: 0.6;
  paint-order: stroke;
}

.rack { stroke: #6d6590; stroke-width: 6; }

.spotlight { opacity: 0; transition: opacity 0.4s; }
.playing .spotlight { opacity: 0.6; }

.arc {
  fill: none;
  stroke: #e4dcff;
  stroke-width: 2.5;
  stroke-linecap: round;
  stroke-dasharray: 1 7;
}

.arc-end { fill: #e4dcff; }

/* A note moves sideways at an even speed while it rises and falls, which makes its path a curve. */
.across { animation: across 1.1s linear forwards; }
.note { fill: var(--right); animation: over 1.1s forwards; }
.note.wrong { fill: var(--wrong); stroke: #fff; stroke-width: 0.8; scale: 1.3; }

@keyframes across { to { translate: var(--across); } }
@keyframes over {
  0% { opacity: 0.4; animation-timing-function: ease-out; }

  55% {
    opacity: 1;
    translate: 0 calc(var(--up) - var(--lift));
    animation-timing-function: ease-in;
  }

  100% { opacity: 0; translate: 0 var(--up); }
}

@media (prefers-reduced-motion: reduce) {
  .across { display: none; }
}

/* A narrow screen crops the scenery and keeps the band. */
@media (width < 800px) {
  .scene { --name-size: 19px; aspect-ratio: 840 / 300; }
}
