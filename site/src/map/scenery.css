.scenery { display: block; width: 100%; }

.zenith { stop-color: var(--zenith); transition: stop-color 0.8s; }
.horizon { stop-color: var(--horizon); transition: stop-color 0.8s; }
.stars { fill: white; opacity: var(--starlight); transition: opacity 0.8s; }
.sun { fill: var(--sun); translate: var(--sun-shift); transition: fill 0.8s, translate 0.8s; }

.peaks { --color: #7f9fae; }
.peaks.far { --color: #b3c6dc; }
.hill { --color: color-mix(in oklab, #8fb58a, #5c9a4f var(--nearness)); }
.field { --color: color-mix(in oklab, #86b158, #e2c765 var(--ripeness)); opacity: 0.75; }
.pines { --color: #2f6248; }
.oaks { --color: #457f43; }
.boat { --color: #fff8ea; }

.water, .river { --color: #6fbbea; }
.water { stroke: #ffffff30; stroke-width: 3; }
.river { fill: none; stroke: var(--shaded); stroke-width: 11; stroke-linecap: round; }
.river.narrow { stroke-width: 7; }
.ripples { stroke: #ffffff55; stroke-width: 1.5; stroke-linecap: round; }
