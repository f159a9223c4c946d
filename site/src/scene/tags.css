rect { stroke: #17122e; stroke-width: 1.5; }
text { fill: #17122e; font-size: 11.5px; font-weight: 600; text-anchor: middle; }
.teacher text { font-weight: 800; }
