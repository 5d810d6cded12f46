p { margin: 0; padding: 0.6em 0.9em; border: 1px solid var(--home); border-radius: var(--radius); background: var(--popover); text-align: center; scroll-margin: 0.5rem; }
