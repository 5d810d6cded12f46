p { margin: 0; padding: 0.6em 0.9em; border: 1px solid var(--home); border-radius: var(--radius); background: var(--popover); text-align: center; scroll-margin: 0.5rem; }

/* Scrolling to a banner isn't enough, since a reload then puts the page back where it was left. */
.banner { position: sticky; top: 0; z-index: 3; display: flex; justify-content: center; padding: 0.4rem 0.8rem; background: var(--background); font-size: 0.9rem; }

/* Whatever takes the focus is scrolled clear of a banner, even one of three lines. */
:global(:root:has(.banner)) { scroll-padding-top: 6.5rem; }

/* A song's panel can be shorter than the one before it, which would pull a scrolled page back even
   with the choir in view. The stage is only in view until the header has scrolled off, so a
   scrolled page keeps a little more than the header's height to spare. */
:global(:root) { container-type: scroll-state; }
@container scroll-state(scrollable: top) { :global(.page) { --spare: 5rem; } }
:global(.page:has(.listening, .revealed)) { min-height: calc(100dvh + var(--spare, 0px)); }
