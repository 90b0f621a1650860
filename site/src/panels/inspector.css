/* This has room for two lines, so that the buttons under it stay put as its words change. */
.summary { min-height: 2lh; }
.without { color: var(--muted-foreground); font-size: 0.82rem; }

.balance { display: grid; grid-template-columns: 1fr 1fr; gap: 1.25rem; font-size: 0.8rem; }
dl, dd { margin: 0; font-variant-numeric: tabular-nums; }
dl { display: block; }
dl div { display: flex; justify-content: space-between; color: var(--muted-foreground); }
dt { color: inherit; font: inherit; }
dl .total { margin-bottom: 2px; border-bottom: 1px solid var(--border); color: var(--foreground); font-weight: 600; }
