header {
  display: flex;
  flex-wrap: wrap;
  align-items: center;
  justify-content: space-between;
  gap: 0.5rem 1.5rem;
  grid-area: top;
}

h1 { display: flex; align-items: center; gap: 0.5rem; margin: 0; font-size: 1.5rem; }

.standing { display: flex; justify-content: space-between; gap: 0 2rem; margin: 0; }
dt { color: var(--muted-foreground); font-size: 0.75rem; white-space: nowrap; }
dd { margin: 0; font-size: 1.2rem; font-weight: 600; font-variant-numeric: tabular-nums; line-height: 1.2; }
dd small { color: var(--muted-foreground); font-weight: 400; }

.controls { display: flex; justify-content: end; gap: 0.25rem; }

@media (width < 1200px) {
  .optional { display: none; }
}

@media (width < 640px) {
  .standing, .controls { flex-basis: 100%; column-gap: 0.25rem; }
  .primary { flex: 1; }
}
