.best { font-size: 0.9rem; }
.eyebrow + .best { margin-top: -0.6rem; }

.level { display: flex; flex-wrap: wrap; gap: 0.6rem; }
.level label { display: flex; flex: 1 0 8.5rem; align-items: center; gap: 0.5rem; margin: 0; }
.level select { flex: 1; min-width: 0; min-height: 2.75rem; }
