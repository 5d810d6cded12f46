figure { margin: 0; padding: 0.8rem 1rem; border-radius: 12px; background: var(--well); }
figcaption { margin: 0 0 0.7rem; color: inherit; font-size: 1rem; }
ol { display: flex; gap: 0.6rem; margin: 0; padding: 0; }
li { display: grid; flex: 1; gap: 0.3rem; margin: 0; color: var(--quiet); font-size: 0.8rem; text-align: center; }
.bar { display: flex; align-items: end; height: 5rem; overflow: hidden; border-radius: 5px; background: #ffffff12; }
.bar div { width: 100%; background: var(--home); }
