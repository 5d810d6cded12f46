@import "stet/look";

@palette { color: #f2b94b }

/* Gold is always the first key, rose is the last, and blue is the listener's own note. */
:root {
  --home: #f6c561;
  --last: #ff8fb1;
  --yours: #7fe0ec;
  --quiet: #bfaecf;
  --well: #ffffff0d;
  --radius: 10px;
  --font-size: 16px;
  --font-heading: "Iowan Old Style", "Palatino Linotype", Palatino, Georgia, "Liberation Serif", serif;
  color-scheme: dark;
}

:root, .dark { --background: light-dark(#fff, #120a1b); --popover: light-dark(#fff, #1e1229); }

.page {
  display: grid;
  grid-template-rows: auto 1fr;
  gap: 1rem;
  max-width: 88rem;
  min-height: 100dvh;
  margin: auto;
  padding: 1.1rem 1.75rem 1.75rem;
  color: #f7efe6;
}

.page > header { display: flex; align-items: center; justify-content: space-between; gap: 1rem; }
main { display: grid; grid-template-columns: minmax(0, 1fr) 22.5rem; gap: 2.25rem; }

/* The scene is the stage, or the finale's list, which may grow taller. It fills the screen, but for
   4.2rem above it for the header, 1.75rem of padding below it, and 0.8rem to spare. At its least it
   still fits a phone on its side. */
main { --around-scene: 6.75rem; --scene-height: clamp(18rem, 100dvh - var(--around-scene), 52rem); }

h1, h2 { margin: 0; font-family: var(--font-heading); font-weight: 500; letter-spacing: 0; }
h1 { font-size: 1.75rem; }
h1 em { color: var(--home); }
h2 { font-size: 2.2rem; line-height: 1.1; text-wrap: balance; outline: none; }

.panel { display: flex; flex-direction: column; gap: 1.1rem; padding-top: 1.25rem; outline: none; }
.panel p { margin: 0; color: var(--quiet); }
.panel em { color: var(--home); font-style: normal; font-weight: 600; }
.panel .eyebrow { color: var(--home); font-size: 0.8rem; letter-spacing: 0.12em; text-transform: uppercase; }

.panel .hint { font-size: 0.85rem; text-align: center; }

.actions { display: flex; flex-wrap: wrap; gap: 0.6rem; }
.actions button { flex: 1 1 auto; min-height: 2.75rem; }
.actions button:not(.primary, .ghost) { border-color: #ffffff26; background: var(--well); }
.actions button:not(.primary):enabled:hover { background: #ffffff1f; }
.actions .ghost { color: var(--quiet); }
.actions .primary { flex-basis: 100%; min-height: 3.2rem; background: var(--home); color: #2a1604; font-size: 1.05rem; font-weight: 650; }
.actions .primary:enabled:hover { background: #ffd883; }

@media (max-width: 56rem) {
  .page { gap: 0.6rem; padding: 0.7rem 0.8rem 1.5rem; }

  /* The stage needs this much width for the names of six steps. */
  main { grid-template-columns: minmax(17.5rem, 1fr) minmax(0, 20rem); gap: 0.8rem; }

  .panel { gap: 0.75rem; padding: 0 0.3rem; }
  .searching + .panel button { padding-inline: 0.5rem; }
  h1 { font-size: 1.25rem; }
  h2 { font-size: 1.65rem; }
}

/* A phone on its side keeps two columns, since it's too low for a heading under the stage. */
@media (max-width: 56rem) and (orientation: portrait), (max-width: 35rem) {
  main { grid-template-columns: minmax(0, 1fr); align-content: start; gap: 0; }

  /* Under half of the screen leaves room for the heading. */
  main { --scene-height: max(18rem, 47svh); }

  /* A finger needs all the slider that it can get, so long as "This is home" shows too. On a phone
     390 pixels wide, that leaves 3.4rem for the header, 17.1rem for the panel down to that button,
     and 1.85rem to spare. */
  .stage.searching { --around-scene: 22.35rem; --scene-height: max(18rem, 100svh - var(--around-scene)); }
  .searching + .panel :is(.eyebrow, .best) { display: none; }

  .panel { padding-top: 1rem; }
}

@media (prefers-reduced-motion: reduce) {
  * { animation: none !important; transition: none !important; }
}
