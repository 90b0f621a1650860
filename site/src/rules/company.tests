test "cash pays for purchases, and takes in each year's profit" {
  company = Company.after([:run_year, :build([:plant(:thornby, 2)])])
  expect company.cash == 8_000_000 + 308_799 - 1_200_000
  expect company.year() == 2
}

test "a plan that's too dear, or impossible in any part, is refused whole" {
  var company = Company()
  expect not company.build([:plant(:thornby, 1), :plant(:heron_dam, 2)])
  expect not company.build([:plant(:thornby, 1), :plant(:crossways, 1)])
  expect company == Company()
  expect company.build([:plant(:sunny_bank, 1)])
  expect company.cash == 0
}

test "there's no thirty-first year" {
  var company = Company.after(List.filled(30, Move.run_year))
  expect company.is_finished() and company.year() == 30
  expect Company.after(List.filled(31, Move.run_year)) == company
  expect not company.build([:plant(:thornby, 1)])
}
