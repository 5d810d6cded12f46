.first { color: var(--home); }
.yours { color: var(--yours); }
.last { color: var(--last); }

.badge { align-self: start; }

.pull { display: grid; gap: 0.6rem; padding: 0.8rem 1rem; border-radius: 12px; background: var(--well); }
.pull p { font-size: 0.92rem; }
h3 { display: flex; align-items: baseline; justify-content: space-between; margin: 0; font-size: 1rem; font-weight: 500; }
strong { color: var(--last); font: 2rem / 1 var(--font-heading); }

.track { height: 8px; overflow: hidden; border-radius: 4px; background: #ffffff1a; }
.track div { height: 100%; background: var(--last); animation: fill 1.4s 0.6s backwards; }

@keyframes fill { from { width: 0; } }

.route { padding-top: 0.6rem; border-top: 1px solid #ffffff14; }
