.wall { --color: #f3e7d0; }
.roof { --color: #c45f43; }
.roof.slate { --color: #5d6a82; }
.concrete { --color: #c9c7c4; --darkness: 28%; }
.rock { --color: #85858f; }
.pool { --color: #9fd8fa; }
.panel { --color: #2b52a8; stroke: #b9d2f7; stroke-width: 0.8; }
.engine { --color: #f0b429; --darkness: 28%; }
.enamel { --color: white; --darkness: 12%; }

.glow { opacity: var(--lamplight); transition: opacity 0.8s; pointer-events: none; }
.glow ellipse { transition: opacity 0.8s; }
.windows { fill: #252a44; transition: fill 0.6s; }
.lit .windows { fill: #ffd24a; }

.house { animation: rise 0.6s ease-out; }
@keyframes rise { from { scale: 1 0; } }

.unbuilt .paint { fill: #ffffff14; stroke: #ffffffa0; stroke-width: 1; }

.spill { fill: none; stroke: #3c4660; stroke-width: 6; }
.running .spill, .spill.falling { stroke: #d5efff; stroke-dasharray: 9 3; animation: pour 0.6s linear infinite; }
.spill.falling { stroke-width: 3; }
@keyframes pour { to { stroke-dashoffset: -12; } }

.running .blades { animation: turn 3.5s linear infinite; }
@keyframes turn { to { rotate: 360deg; } }

.smoke { fill: #d8d8e2; opacity: 0; }
.running .smoke { animation: drift 3s ease-out infinite; }
@keyframes drift { from { opacity: 0.6; } to { translate: 14px -26px; } }
