import ./grid { Junction }

// A generator and a town, with a direct line and a detour. The detour's last line is laid backward.
fn triangle() -> Grid {
  Grid {
    junctions: [Junction { capacity: 5 * megawatt }, Junction {}, Junction { demand: megawatt }],
    lines: [
      Line { from: 0, to: 2, limit: megawatt, ohms: 1.0 },
      Line { from: 0, to: 1, limit: megawatt, ohms: 1.0 },
      Line { from: 2, to: 1, limit: megawatt, ohms: 1.0 },
    ],
  }
}

test "thirds that can't be whole watts still add up to all that the town wants" {
  third = 1.0 / 3.0
  target = Target {
    generated: [1.0, 0.0, 0.0],
    delivered: [0.0, 0.0, 0.999999999999],
    carried: [2.0 * third, third, -third],
  }

  flow = Flow.toward(triangle(), target)
  expect flow.generated == [1_000_000, 0, 0]
  expect flow.delivered == [0, 0, 1_000_000]
  expect flow.carried == [666_667, 333_333, -333_333]
}

test "even a senseless target gives a flow that balances" (numbers: [F64; 9]) {
  target = Target { generated: numbers[0..3], delivered: numbers[3..6], carried: numbers[6..9] }
  flow = Flow.toward(triangle(), target)
  expect flow.generated[0] == flow.carried[0] + flow.carried[1]
  expect flow.carried[1] + flow.carried[2] == 0
  expect flow.delivered[2] == flow.carried[0] - flow.carried[2]
  expect flow.carried.all(watts => watts.abs() <= megawatt)
}
