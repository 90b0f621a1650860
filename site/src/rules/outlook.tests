import ./company { Move }
import ./replay { Replay }
import ./samples { timber, years }
import ./works { Order }

test "a preview is just what happens after buying" {
  plan: List<Order> = [timber(:alderby_kingsmead), :plant(:kingsmead, 2)]
  preview = Outlook(Replay([:run_year]).company.supposing(plan))
  moves: List<Move> = [:run_year, :build(plan)]
  expect preview.records == Replay(moves + years(29)).company.records
  expect preview.now().year == 2 and preview.in_year(30).year == 30
}

test "the dam's spare power is stranded only once something needs it" {
  expect readings.stranded(Outlook(Company()).now().flows.ordinary.evening, :heron_dam) == 0

  // Saltmouth's diesel is dearer, but no wire leads there.
  apart = Outlook(Company().supposing([:plant(:saltmouth, 1)]))
  expect readings.stranded(apart.now().flows.ordinary.evening, :heron_dam) == 0

  // The two towns want 9.4 MW, and the dam has 12 MW behind an 8 MW line.
  joined = Outlook(Company().supposing([timber(:alderby_kingsmead)]))
  expect readings.stranded(joined.now().flows.ordinary.evening, :heron_dam) == 1_400_000
}

test "a new town's load is reported against the old line that it fills" {
  before = Outlook(Company())
  after = Outlook(Company().supposing([timber(:alderby_kingsmead)]))

  // Storms cost Alderby three years' growth. It has about 5,770 people in year 22, at 1,420 W each.
  expect overloads(before, after) == [Overload { route: :heron_alderby, year: 1, was: 22 }]
  expect overloads(before, before).is_empty()
  expect before.year_short(:alderby) == 22 and before.year_short(:kingsmead) is none
}
