@import "stet/look";

@palette { color: #ffc857; gray: cool }

:root {
  color-scheme: dark;
  --font-heading: "Iowan Old Style", "Palatino Linotype", Palatino, Georgia, "Liberation Serif", serif;
  --lamp: #ffd66e;
  --easy: #eaf4f4;
  --strained: #ffb23e;
  --full: #ff7a68;
  --planned: #7fdcff;
  --gain: #8be0a4;
  --ink: #12172a;
}

/* The light at each time of day. */
.time-day {
  --zenith: #62aee8; --horizon: #e2f3f4; --sun: #fff6c9; --sun-shift: 0 0;
  --shade: #0d3a34; --darkness: 30%; --starlight: 0; --lamplight: 0;
}
.time-evening {
  --zenith: #51498a; --horizon: #ffab76; --sun: #ffe3a3; --sun-shift: 175px 34px;
  --shade: #262250; --darkness: 52%; --starlight: 0.2; --lamplight: 0.75;
}
.time-night {
  --zenith: #080c22; --horizon: #2b3c74; --sun: #e6ecff; --sun-shift: -150px 0;
  --shade: #0a1030; --darkness: 76%; --starlight: 0.9; --lamplight: 1;
}

/* A storm hides the sun and the stars, and takes the color out of the light. */
.stormy { --sun: transparent; --starlight: 0; }
.stormy.time-day { --zenith: #566173; --horizon: #9aa6b3; --shade: #27323f; --darkness: 55%; --lamplight: 0.3; }
.stormy.time-evening { --zenith: #2b2d47; --horizon: #77687c; --shade: #1a1d36; --darkness: 68%; }
.stormy.time-night { --zenith: #05070f; --horizon: #1c2440; --shade: #070b1e; --darkness: 82%; }

/* A painted shape sets --color to how it looks at noon, and is shaded for the time of day. */
:where(.paint) {
  --shaded: color-mix(in oklab, var(--color), var(--shade) var(--darkness));
  fill: var(--shaded);
  transition: fill 0.8s, stroke 0.8s;
}

@media (prefers-reduced-motion: reduce) {
  svg * { animation: none !important; transition: none !important; }
}

@media (forced-colors: active) {
  /* A chosen button keeps its own colors, and its yellow focus ring wouldn't show on white. */
  [aria-pressed="true"], [aria-selected="true"] { outline-color: CanvasText; }

  /* A theme would paint a progress bar like the page behind it. */
  progress { forced-color-adjust: none; background: Canvas; outline: 1px solid CanvasText; }
  progress::-webkit-progress-value { background: CanvasText; }
  progress::-moz-progress-bar { background: CanvasText; }
}

/* The map jumps to the keyboard's focus, since the page can't scroll to a place that's still gliding. */
.map :has(.hotspot:focus-visible) { transition: none; }

.cannot-play { margin: 30dvh 1.5rem 0; font: 1.25rem var(--font-heading); text-align: center; }

.gain { color: var(--gain); }
.loss { color: var(--full); }

.panel {
  display: flex;
  flex-direction: column;
  gap: 0.5rem;
  padding: 0.75rem 0.9rem;
  border: 1px solid var(--border);
  border-radius: 12px;
  background: var(--card);
}
.panel > header { display: flex; align-items: center; justify-content: space-between; gap: 0.5rem; }
.panel h2 { margin: 0; font: 700 1.25rem var(--font-heading); }
.panel p { margin: 0; }
.panel ul { display: grid; gap: 0.4rem; margin: 0; padding: 0; list-style: none; }
.panel li { margin: 0; }
