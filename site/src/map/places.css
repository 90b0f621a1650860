text {
  text-anchor: middle;
  stroke: #12172acc;
  stroke-width: 4;
  stroke-linejoin: round;
  paint-order: stroke;
}

.name { fill: white; font: 700 19px var(--font-heading); }
.caption { font-size: 14.5px; }
.idle { fill: #cdd6e0; }
.working { fill: var(--lamp); }
.held { fill: var(--strained); font-weight: 600; }
.short { fill: #ff9c8d; font-weight: 600; }

.outline { fill: transparent; stroke: var(--outline, transparent); stroke-width: 1.5; stroke-dasharray: 5 5; }
