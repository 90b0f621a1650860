import ./census { first_census }
import ./samples { account_of }

fn first_year(orders: [works.Order]) -> Report { Report(Works().after(orders), first_census(), 1) }

test "the first year's books, worked out by hand" {
  // Alderby takes 1.8 MW for 10 hours, 2.4 MW for 5 and 1.08 MW for 9, or 14,497.8 MWh a year.
  report = first_year([])
  expect report.accounts.map(account => account.bill.units) == [0, 14_497, 0, 0, 0, 0, 0, 0]
  expect (report.sales(), report.fuel, report.upkeep) == (1_014_790, 57_991, 648_000)
  expect report.profit() == 308_799
  expect (report.lit(), report.accounts.sum(account => account.people)) == (2_400, 32_600)
}

test "a town that's short pays for what it got, and not for what it wanted" {
  // One diesel set gives Kingsmead 2 MW at all hours, of the 7 MW that it wants in the evening.
  account = account_of(first_year([:plant(:kingsmead, 1)]), :kingsmead)
  expect (account.bill.units, account.units_wanted, account.lit) == (17_520, 42_285, 2_000)
}

test "towns grow by how many of their people have light" {
  census = first_year([:plant(:kingsmead, 1)]).next_census()
  expect census.get(:alderby) == 2_520
  expect census.get(:kingsmead) == 7_100
  expect census.get(:saltmouth) == 12_000
}
