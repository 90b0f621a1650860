/* The map is as wide as it can be while the timeline under it still fits in the window. */
main {
  display: grid;
  grid-template: "top top" "map side" "timeline side" 1fr "books books"
    / minmax(0, max(46rem, (100dvh - 15.5rem) * 1200 / 740)) 21.5rem;
  justify-content: center;
  gap: 0.75rem;
  padding: 0.75rem;
}

aside { display: flex; flex-direction: column; gap: 0.75rem; grid-area: side; }

@media (width < 960px) {
  main { grid-template: "top" "map" "side" "timeline" "books" / minmax(0, 1fr); }
}
