.voice {
  --orb: 48px;
  --margin: 26px;
  position: absolute;
  inset: 0;
  background: #0d0716d0;
  animation: dusk 0.9s;
}

@keyframes dusk { from { opacity: 0; } }

.higher, .lower {
  position: absolute;
  left: 50%;
  translate: -50% 0;
  color: var(--quiet);
  font-size: 0.72rem;
  letter-spacing: 0.14em;
  text-transform: uppercase;
}

.higher { top: 14px; }
.lower { bottom: 14px; }

input {
  position: absolute;
  top: var(--margin);
  left: 0;
  width: 100%;
  height: calc(100% - 2 * var(--margin));
  margin: 0;
  padding: 0;
  appearance: none;
  writing-mode: vertical-lr;
  direction: rtl;
  opacity: 0;
  cursor: ns-resize;
  touch-action: none;
}

/* The hidden thumb is as tall as the orb, so that the two travel together. */
input::-webkit-slider-thumb { appearance: none; width: 100cqw; height: var(--orb); }
input::-moz-range-thumb { width: 100cqw; height: var(--orb); }

.beam {
  position: absolute;
  inset: calc(var(--margin) + var(--orb) / 2) 0;
  background: linear-gradient(#7fe0ec22, #7fe0ec99, #7fe0ec22) center / 2px 100% no-repeat;
  pointer-events: none;
}

.position { position: absolute; inset-inline: 0; height: 0; }
.position > * { position: absolute; top: 0; left: 50%; translate: -50% -50%; }

svg { width: 100%; height: 22cqh; scale: 1 0.12; opacity: 0.5; transition: scale 0.3s, opacity 0.3s; }
polyline { fill: none; stroke: var(--yours); stroke-width: 2; vector-effect: non-scaling-stroke; }
.sounding svg { scale: 1; opacity: 1; }
.sounding polyline { animation: waver 0.19s ease-in-out infinite alternate; }

@keyframes waver { to { transform: scaleY(0.88); } }

.orb {
  width: var(--orb);
  height: var(--orb);
  border-radius: 50%;
  background: radial-gradient(#fff 25%, var(--yours) 70%);
  box-shadow: 0 0 22px #7fe0ec88;
  transition: box-shadow 0.3s;
}

.sounding .orb { box-shadow: 0 0 60px 18px #7fe0ec88; }
input:focus-visible + .beam .orb { outline: 2px solid var(--yours); outline-offset: 5px; }

.position > .invitation {
  translate: 44px -140%;
  color: var(--yours);
  font: italic 1.3rem var(--font-heading);
}
