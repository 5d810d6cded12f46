.nave { position: absolute; inset: 0; width: 100%; height: 100%; transition: opacity 0.8s; }
.dim { opacity: 0.45; }
.light, .glass * { transition: fill 1.2s; }
.light > * { opacity: 0.045; }
.arch { fill: none; stroke: #fff; stroke-opacity: 0.05; stroke-width: 16; }
.glass { stroke: #1a1026; stroke-width: 3.5; stroke-linejoin: round; opacity: 0.72; }
.stone { fill: #2c1c3c; }
.lancet { opacity: 0.3; }
