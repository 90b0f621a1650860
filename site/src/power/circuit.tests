import ./grid { Junction }

fn wired(count: Size, lines: List<Line>) -> Grid {
  Grid { junctions: List.filled(count, Junction {}), lines }
}

test "a path with three times the resistance takes a quarter of the current" {
  grid = wired(3, [
    Line { from: 0, to: 2, limit: 1, ohms: 2.0 },
    Line { from: 0, to: 1, limit: 1, ohms: 1.0 },
    Line { from: 1, to: 2, limit: 1, ohms: 5.0 },
  ])
  circuit = Circuit(grid)
  shares = grid.lines.map(line => (circuit.share(line, 0) - circuit.share(line, 2)).round_to(9))
  expect shares == [0.75, 0.25, 0.25]
}

test "a route with no wire joins nothing and carries nothing" {
  grid = wired(5, [
    Line { from: 3, to: 4, limit: 1, ohms: 1.0 },
    Line { from: 0, to: 1, limit: 0, ohms: 1.0 },
    Line { from: 4, to: 1, limit: 1, ohms: 1.0 },
  ])
  expect find_islands(grid) == [0, 1, 2, 1, 1]
  expect Circuit(grid).share(grid.lines[1], 4) == 0.0
}
