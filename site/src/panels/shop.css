small { display: block; color: var(--muted-foreground); font-size: 0.75rem; }

.wires { display: grid; grid-template-columns: repeat(3, 1fr); gap: 0.35rem; }
.wires button {
  display: grid;
  justify-items: center;
  gap: 0;
  padding: 0.4rem 0;
  border: 1px solid var(--border);
  border-radius: 8px;
  font-size: 0.8rem;
}
.wires small { font-size: 0.72rem; }
.wires button:hover { background: var(--muted); }
.wires button[aria-pressed="true"] { border-color: var(--planned); background: #7fdcff1c; }
.price { display: flex; align-items: center; gap: 0.35rem; font-size: 0.9rem; font-weight: 600; }

.units { display: grid; grid-template-columns: 1fr auto auto; align-items: center; gap: 0.35rem; }

/* The look doesn't let a theme recolor a chosen button, so the tint above would stay. */
@media (forced-colors: active) {
  .wires button[aria-pressed="true"] { border-color: Highlight; background: Highlight; color: HighlightText; }
  .wires small { color: inherit; }
  .wires :global(.tower) { stroke: currentColor; }
}
