/* Whatever is inside a hotspot draws its own outline, in this color. */
.hotspot { cursor: pointer; outline: none; }
.hotspot:hover { --outline: #ffffff99; }
.hotspot[aria-pressed="true"] { --outline: white; }
.hotspot:focus-visible { --outline: var(--lamp); }
