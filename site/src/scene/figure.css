.tenor { --paint: #e8504f; }
.seconds { --paint: #f2a63c; }
.guitar { --paint: #2fb39c; }
.bass { --paint: #4677e0; }
.chromed { --paint: #cdd6e8; }

.skirt { fill: var(--paint); stroke: #17122e; stroke-opacity: 0.45; }
.bowl { fill: #9aa2bd; stroke: #eef2fb; stroke-width: 1.5; }
.note-area { fill: #ccd3e6; }

.portrait { flex: none; width: 2.1rem; height: 2.1rem; border-radius: 50%; background: #54457e; }
