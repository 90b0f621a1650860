.reach { stroke: transparent; stroke-width: 46; cursor: pointer; }
.survey { stroke: #ffffff30; stroke-width: 2; stroke-dasharray: 1 8; stroke-linecap: round; }
.survey.offered { stroke: #ffffffb0; }
.survey.doomed { stroke: var(--full); stroke-dasharray: 8 8; }

.plus circle { fill: #12172ad0; stroke: var(--outline, #7fdcff80); stroke-width: 1.5; }
.plus path { stroke: var(--planned); stroke-width: 2.4; stroke-linecap: round; }

@media (width < 640px) { .plus > * { scale: 1.35; } }
