.plan { border-color: var(--planned); }
.plan h2 { color: var(--planned); }

.plan .orders { gap: 0; font-size: 0.8rem; }
.orders li { display: grid; grid-template-columns: 1fr auto auto; align-items: center; gap: 0 0.3rem; }
.orders small { margin-top: -0.2rem; font-size: 0.75rem; }

footer { position: sticky; bottom: 0; display: flex; gap: 0.5rem; margin-bottom: -0.5rem; padding: 0.5rem 0; background: var(--card); }
.primary { flex: 1; }

.effects { padding: 0.15rem 0 0.5rem; border-block: 1px solid var(--border); }
h3 { margin: 0.35rem 0 0; color: var(--muted-foreground); font: 0.72rem var(--font-sans); letter-spacing: 0; }
.change { display: flex; justify-content: space-between; }
.figures { color: var(--muted-foreground); font-variant-numeric: tabular-nums; }
