.how { display: grid; gap: 0.8rem; margin: 0; padding-left: 1.5rem; color: var(--quiet); }
.how li { margin: 0; padding-left: 0.3rem; }
.how li::marker { color: var(--home); font: italic 1.2rem var(--font-heading); }

.actions.one-row .primary { flex: 3 1 auto; }

/* It has room for two lines, so that the button below it holds still. */
.advice { min-height: 2lh; }

figure { margin: 0.5rem 0 0; }
figcaption { margin: 0 0 0.6rem; color: var(--quiet); font-size: 0.85rem; }
.changes { display: grid; grid-template-columns: repeat(4, 1fr); gap: 0.4rem; margin: 0; padding: 0; list-style: none; }

.changes li {
  margin: 0;
  padding: 0.7rem 0;
  border-radius: 8px;
  background: var(--well);
  color: var(--quiet);
  font: 1.2rem / 1.2 var(--font-heading);
  text-align: center;
  transition: background-color 0.15s;
}

.changes .now { background: #7b3f78; color: #fff; }

.chord-switch { display: flex; flex-basis: 100%; align-items: center; justify-content: center; gap: 0.6rem; min-height: 2.75rem; margin: 0; cursor: pointer; }
