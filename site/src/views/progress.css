.candles { display: flex; gap: 0.45rem; }
span { width: 0.9rem; }
.to-come { opacity: 0.3; }
