.songs {
  display: grid;
  grid-auto-rows: 1fr;
  container-type: inline-size;
  align-self: start;
  min-height: var(--scene-height);
  margin: 0;
  padding: 0;
  overflow: hidden;
  border-radius: 18px;
  background: #20122e;
  box-shadow: 0 0 0 1px #ffffff14;
}

li { display: flex; align-items: center; gap: 4cqw; margin: 0; padding: 0.3rem 4cqw; }
li + li { border-top: 1px solid #ffffff12; }
li > div { display: grid; }
li b { font: clamp(1rem, 3.2cqw, 1.6rem) / 1.25 var(--font-heading); }
li small { color: var(--quiet); font-size: clamp(0.7rem, 2cqw, 1rem); line-height: 1.3; }
li .pull { margin-left: auto; text-align: right; }
.found { background: linear-gradient(90deg, #f6c56122, #0000); color: var(--home); }
.pull { color: var(--last); }

li svg { flex: none; width: 21cqw; height: 66%; }
rect { fill: #5d3a76; }
rect:first-of-type { fill: var(--home); }
rect:last-of-type { fill: #b85f8b; }
path { stroke: var(--yours); stroke-width: 3; vector-effect: non-scaling-stroke; }

dl { display: flex; gap: 0.6rem; margin: 0; color: var(--yours); }
dl div { flex: auto; padding: 0.8rem 1rem; border-radius: 12px; background: var(--well); }
dt { color: var(--quiet); font-size: 0.9rem; font-weight: 400; }
dd { margin: 0; font: 1.7rem var(--font-heading); }
