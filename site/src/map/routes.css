.reach { stroke: transparent; stroke-width: 36; cursor: pointer; }
