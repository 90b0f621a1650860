/* Whatever is inside a hotspot draws its own outline, in this color. */
.hotspot { cursor: pointer; outline: none; }
.hotspot:hover { --outline: #ffffff99; }
.hotspot[aria-pressed="true"] { --outline: white; }
.hotspot:focus-visible { --outline: var(--lamp); }

/* A browser scrolls the page toward a new focus before the map can move, and so toward where it was.
   With a margin that covers the window, it sees no need to, and leaves that to the hotspot. */
.hotspot { scroll-margin: 500vmax; }
.hotspot > g { scroll-margin: 0.5rem; }
