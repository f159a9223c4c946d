.tenor { --paint: #e8504f; }
.seconds { --paint: #f2a63c; }
.guitar { --paint: #2fb39c; }
.bass { --paint: #4677e0; }
.chromed { --paint: #cdd6e8; }

.skirt { fill: var(--paint); stroke: #17122e; stroke-opacity: 0.45; }
.bowl { fill: #9aa2bd; stroke: #eef2fb; stroke-width: 1.5; }
.note-area { fill: #ccd3e6; transition: fill 0.3s; }
.ringing .note-area { fill: #ffe58a; transition: none; }

.arm { transform: translateY(-5px) rotate(-16deg); transition: transform 0.14s; }
.arm.down { transform: translateY(2px) rotate(4deg); transition-duration: 0.03s; }
.body { transition: transform 0.18s; }
.body.dipping { transform: translateY(2.5px); transition-duration: 0.06s; }

.portrait { flex: none; width: 2.1rem; height: 2.1rem; border-radius: 50%; background: #54457e; }
.pan-picture { width: 3rem; height: 2.1rem; }
