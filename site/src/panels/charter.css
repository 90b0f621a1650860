li { display: grid; grid-template-columns: 1fr auto; gap: 0.2rem; padding-bottom: 0.25rem; font-size: 0.82rem; }
.tally { color: var(--muted-foreground); font-variant-numeric: tabular-nums; }
.met .tally { color: var(--gain); }
progress { grid-column: span 2; width: 100%; height: 5px; }

.ended { gap: 0.9rem; padding-block: 1.4rem 1rem; border-color: var(--lamp); }
.ended h2 { font-size: 1.7rem; text-align: center; }
.verdict { font: italic 1.15rem var(--font-heading); text-align: center; }

.stars { display: flex; justify-content: center; gap: 0.4rem; color: var(--muted-foreground); font-size: 2.5rem; }
.earned { color: var(--lamp); filter: drop-shadow(0 0 10px #ffc85788); }
.earned :global(svg) { fill: currentColor; }
