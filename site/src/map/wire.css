.easy { --tone: var(--easy); }
.strained { --tone: var(--strained); }
.full { --tone: var(--full); }
.fallen { --tone: #dcb8ff; }

.timber { --gauge: 1.6px; --tower: #e0b583; }
.steel { --gauge: 2.6px; --tower: #c5d0dc; }
.pylons { --gauge: 3.8px; --tower: #e9eef5; }
.terminal { --tower: #d9dee6; fill: var(--tower); }
.planned { --tower: var(--planned); }

.power-line, .terminal { pointer-events: none; }
.tower, .halo, .wire, .current { fill: none; stroke-linecap: round; stroke-linejoin: round; }
.tower { stroke: var(--tower); stroke-width: 1.5; }
.timber .tower, .terminal .tower { stroke-width: 2.2; }

.halo, .wire, .current { transition: d 0.7s cubic-bezier(0.3, 1.5, 0.5, 1), stroke 0.5s; }
.wire { stroke: var(--tone); stroke-width: var(--gauge); }
.halo { stroke: #10152a55; stroke-width: calc(var(--gauge) + 3px); }
.full .halo { stroke: #c81e0a66; stroke-width: calc(var(--gauge) + 7px); }
.planned .halo { stroke: #3cc3ff66; stroke-width: calc(var(--gauge) + 8px); }
.frayed { stroke: var(--lamp); stroke-width: 2; stroke-linecap: round; }

.current {
  stroke: var(--lamp);
  stroke-width: calc(var(--gauge) + 3px);
  stroke-dasharray: 0 30;
  animation: current 1.1s linear infinite;
}
.backward { animation-direction: reverse; }
@keyframes current { to { stroke-dashoffset: -30; } }

.tag { fill: var(--tone); }
.tag rect { fill: var(--ink); fill-opacity: 0.88; stroke: var(--outline, transparent); stroke-width: 2; }
.tag text { font-size: 15px; font-weight: 600; text-anchor: middle; }
.tag.full { fill: var(--ink); }
.tag.full rect { fill: var(--full); fill-opacity: 1; }
.tag .was { fill: var(--planned); font-size: 14px; stroke: var(--ink); stroke-width: 4; stroke-linejoin: round; paint-order: stroke; }
