.scene { display: block; width: 100%; aspect-ratio: 1200 / 300; }

text { fill: #fff6e3; font-size: 13px; font-weight: 600; text-anchor: middle; }

/* A narrow screen crops the scenery and keeps the band. */
@media (width < 800px) {
  .scene { aspect-ratio: 840 / 300; }
  text { font-size: 19px; }
}
