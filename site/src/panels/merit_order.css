li { display: grid; grid-template-columns: 1.9rem 1fr auto; gap: 0.2rem; font-size: 0.82rem; }
.cost, .output { color: var(--muted-foreground); font-variant-numeric: tabular-nums; }
.held { color: var(--strained); }
.held::before { content: "held to "; }
progress { grid-column: span 3; width: 100%; height: 5px; }
