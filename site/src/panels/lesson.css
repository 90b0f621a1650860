figure { display: grid; gap: 0.6rem; margin: 0; }
svg { width: 100%; border-radius: 10px; background: linear-gradient(#23244d, #55467c 45%, #c98670 75%); }
.lake { --color: #6fbbea; }
.hill { --color: #5c9a4f; }
figcaption { min-height: 2lh; color: var(--muted-foreground); font-size: inherit; }
b { color: var(--foreground); }
