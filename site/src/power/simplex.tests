fn rounded(amounts: [F64]) -> List<F64> { amounts.map(amount => amount.round_to(9)) }

test "it gives up some of its first choice to make room for a better one" {
  choices = [Choice { most: 4.0, gain: 3.0 }, Choice { most: 6.0, gain: 5.0 }]
  expect rounded(maximize(choices, [Constraint { weights: [3.0, 2.0], low: -18.0, high: 18.0 }]))
    == [2.0, 6.0]
}

test "it takes a loss where a constraint ties that to a larger gain" {
  choices = [Choice { most: 9.0, gain: -1.0 }, Choice { most: 5.0, gain: 2.0 }]
  expect rounded(maximize(choices, [Constraint { weights: [1.0, -1.0], low: 0.0, high: 0.0 }]))
    == [5.0, 5.0]
}

test "a constraint holds on its negative side too" {
  choices = [Choice { most: 9.0, gain: 1.0 }]
  expect rounded(maximize(choices, [Constraint { weights: [-2.0], low: -3.0, high: 3.0 }])) == [1.5]
}

test "a choice can move either way from its start, but not below its least" {
  choices = [
    Choice { least: 1.0, start: 4.0, most: 9.0, gain: 1.0 },
    Choice { start: 2.0, most: 9.0, gain: 2.0 },
  ]
  expect rounded(maximize(choices, [Constraint { weights: [1.0, 1.0], low: 5.0, high: 7.0 }]))
    == [1.0, 6.0]
}

expect maximize([], []).is_empty()
