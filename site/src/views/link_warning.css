/* Scrolling to it isn't enough, since a reload then puts the page back where it was left. */
div { position: sticky; top: 0; z-index: 3; display: flex; justify-content: center; padding: 0.4rem 0.8rem; background: var(--background); font-size: 0.9rem; }
