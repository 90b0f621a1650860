.help { width: min(44rem, 100vw - 1.5rem); max-width: none; }
.stack { --gap: 0.75rem; }
h2 { font: 700 1.6rem var(--font-heading); }
ul { margin: 0; padding: 0.75rem 0 0; border-top: 1px solid var(--border); list-style: none; }
li b { color: var(--lamp); }
