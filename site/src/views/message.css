p { margin: 0; padding: 0.7rem 1rem; border: 1px solid var(--home); border-radius: var(--radius); background: var(--popover); text-align: center; scroll-margin: 0.5rem; }
