.candles { display: flex; gap: 0.45rem; }
span { width: 0.9rem; }
.streak { margin: 0; color: var(--home); white-space: nowrap; }
.to-come { opacity: 0.3; }
