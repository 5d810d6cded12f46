svg { display: block; width: 100%; height: auto; overflow: visible; }

.robe { fill: #f6ecdf; stroke: #b9a3ae; stroke-width: 0.8; }
.sleeve { fill: #e2d2c9; stroke: #b9a3ae; stroke-width: 0.8; }
.pleats { stroke: #d9c7c2; stroke-width: 1.2; }
.stole { fill: #d9962b; }
.features { fill: none; stroke: #1c0d0b; stroke-width: 1.4; stroke-linecap: round; }
.mouth { fill: #2a0709; stroke: #d0776d; stroke-width: 0.9; transition: rx 0.1s, ry 0.1s; }

.arm { transition: rotate 0.6s; }
.hands-up .arm { rotate: -158deg; }

/* A sway to one side takes two beats. */
.singing .singer { animation: sway 2.04s ease-in-out -0.51s infinite; }

@keyframes sway {
  0%, 100% { transform: skewX(3.5deg); }
  50% { transform: skewX(-3.5deg); }
}

.wax { fill: #fbf1dc; }
.wick { stroke: #8d7a70; stroke-width: 1.4; }

.flame {
  fill: #ffdf8a;
  filter: drop-shadow(0 0 4px #ffb02e) drop-shadow(0 0 12px #ff9d1c);
  transform-origin: 12px 22px;
  animation: flicker 0.9s ease-in-out infinite alternate;
}

@keyframes flicker {
  from { transform: skewX(4deg); }
  to { transform: skewX(-4deg) scaleY(1.1); }
}
