.timeline { grid-area: timeline; align-self: start; gap: 0.35rem; padding-block: 0.6rem 0.4rem; }
.timeline > header { flex-wrap: wrap; row-gap: 0.1rem; }
.readout { font-variant-numeric: tabular-nums; }

.wanted { --bar: #ffffff1c; }
.sold { --bar: var(--lamp); }
.forecast { --bar: #95824f; }
.gained { --bar: var(--planned); }
.lost { --bar: var(--full); }

.legend { display: flex; flex-wrap: wrap; gap: 0 0.7rem; color: var(--muted-foreground); font-size: 0.72rem; }
.legend span::before { content: ""; display: inline-block; width: 0.55rem; height: 0.55rem; margin-right: 0.25rem; border-radius: 2px; background: var(--bar); }

.chart { position: relative; container-type: inline-size; display: grid; grid-template-columns: repeat(30, minmax(0, 1fr)); }
.year { position: relative; padding: 2.3rem 8% 0; border-radius: 5px; color: var(--muted-foreground); font-size: 0.68rem; }
.year.shown { background: #ffffff1c; color: white; }
.chart:has(:focus-visible) .shown { outline: 2px solid var(--lamp); }
.number { display: flex; justify-content: center; }

.bars { position: relative; height: 3.9rem; }
.bars div { position: absolute; inset: auto 0 0; border-radius: 2px 2px 0 0; background: var(--bar); transition: height 0.3s; }

.event { position: absolute; top: 0.15rem; left: calc(50% - 0.4rem); display: flex; align-items: center; gap: 0.2rem; white-space: nowrap; }
.event-title { font-size: min(1em, 1.35cqw); }

/* Storms come too close to other events for their labels to share a row. */
.event.storm { top: 1.2rem; color: var(--strained); }

/* The slider lies unseen over the years to come. */
input { position: absolute; inset: 0 0 0 auto; width: calc(100% * var(--years) / 30); min-width: 0; height: 100%; margin: 0; appearance: none; opacity: 0; cursor: ew-resize; }

/* Its stops only line up with the bars if its thumb is just one year wide. */
input::-webkit-slider-thumb { appearance: none; width: calc(100% / var(--years)); height: 1rem; }
input::-moz-range-thumb { width: calc(100% / var(--years)); border: 0; }

@media (width < 1200px) { .event-title { display: none; } }
@media (width < 640px) { .year:not(:nth-child(5n)) .number { visibility: hidden; } }

/* A theme would paint every bar like the page. Its own colors may be too alike to tell five kinds
   apart, so a plan's gains and losses have a blue and a red that show on both black and white. */
@media (forced-colors: active) {
  .bars div, .legend span::before { forced-color-adjust: none; }
  .bars .wanted, .legend .wanted::before { box-shadow: inset 0 0 0 1px CanvasText; }
  .wanted { --bar: Canvas; }
  .sold { --bar: CanvasText; }
  .forecast { --bar: color-mix(in srgb, CanvasText, Canvas); }
  .gained { --bar: #1a7fff; }
  .lost { --bar: #f03524; }

  .year.shown { outline: 2px solid Highlight; outline-offset: -1px; }
  .chart:has(:focus-visible) .shown { outline: 5px double Highlight; }

  /* That outline goes behind an event's label, and not through its letters. */
  .event { z-index: 1; pointer-events: none; }
}
