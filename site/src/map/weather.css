.weather { position: absolute; inset: 0; overflow: hidden; pointer-events: none; }
svg { position: absolute; bottom: 0; width: 100%; }

.cloud { fill: color-mix(in oklab, #6b7486, var(--shade) var(--darkness)); }
.cloud.near { fill: color-mix(in oklab, #454c5e, var(--shade) var(--darkness)); }
.lightning { fill: #fff7cf; }

.rain { stroke: #cfe0f566; stroke-width: 1.3; stroke-linecap: round; animation: rain 1.6s linear infinite; }
@keyframes rain { to { transform: translateY(50%); } }
@media (prefers-reduced-motion: reduce) { .rain { animation: none; } }
