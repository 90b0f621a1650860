import random { Rng }
import ./rules/census { first_census }
import ./rules/day { flow_without }
import ./power/dispatch { dispatch }
import ./power/grid { Grid, Line }
import ./rules/company { Company }
import ./rules/model { Model }
import ./rules/report { Report }
import ./rules/samples { timber }
import ./rules/works { Order, Works }

// A network that has grown from the dam, and a town with a diesel set, which it may not reach.
fn drawn_company(edit rng: Rng) -> Company {
  var orders: List<Order> = [:plant(valley.towns[rng.below(valley.towns.size)], 1)]
  for _ in 0..rng.below(15) { orders.push(Model().having(orders).drawn_order(edit rng)) }

  Company().supposing(orders)
}

// Tries each shortage's remedy: the lines are to blame just when stronger ones would deliver more.
fn expect_true_causes(ahead: Outlook, flow: Flow, fallen: Route? = none) {
  lines = flow.grid.lines.map(line => Line { ..line, limit: 100 * line.limit })
  freed = dispatch(Grid { ..flow.grid, lines })
  notes = shortage(ahead, flow, fallen, true)
  for town in valley.towns {
    named = notes.filter(note => note.text.contains(town.title))
    expect named.size
      == if ahead.works.reaches(town) and readings.is_short(flow, town) { 1 } else { 0 }
    note = named.first() else continue

    network = readings.network_of(flow, town)
    gain = network.sum(place => readings.delivered(freed, place) - readings.delivered(flow, place))
    if note.text.contains("add a generator") {
      // A kilowatt or so is only rounding.
      expect gain < 1100 and network.any(place => readings.is_short(freed, place))
    } else if note.text.contains("The fallen line") {
      // Putting it back would bring more.
      var mended = copy lines
      mended[Int(fallen else panic("nothing fell"))].limit = 1_000_000_000
      expect gain < 1100
      expect dispatch(Grid { ..flow.grid, lines: mended }).delivered.sum() > freed.delivered.sum()
    } else {
      expect gain > 0
    }
  }
}

test "a short town is told to add a generator just when stronger lines wouldn't help" (seed: u64) {
  var rng = random.new(seed)
  ahead = Outlook(drawn_company(edit rng))
  for period in Period.all {
    expect_true_causes(ahead, ahead.reports[rng.below(30)].flows.ordinary.during(period))
  }
}

test "in a storm, a shortage is blamed on the fallen line only if that would bring more" (
  seed: u64,
) {
  var rng = random.new(seed)
  ahead = Outlook(drawn_company(edit rng))
  stormy = ahead.in_year([9, 13, 20, 29][rng.below(4)])
  for period in Period.all {
    expect_true_causes(ahead, stormy.flows.during(period, true), fallen: stormy.flows.outage?.route)
  }
}

test "power beyond the fallen line isn't called spare if the towns there want it" {
  // Kingsmead and Alderby want 9.4 MW and Millbeck 3, so the dam's 12 MW are all spoken for.
  lines = [Route.alderby_kingsmead, :alderby_millbeck, :fold_alderby].map(timber)
  ahead = Outlook(Company().supposing(lines))
  flow = flow_without(ahead.now().flows.ordinary.evening, :fold_alderby)
  expect readings.has_spare_power(flow, :alderby)
  expect cause_for(flow, some(:fold_alderby), :high_fold) == :no_power
}

test "even a few watts' shortage behind a full line is blamed on that line" {
  // At 1,020 W each, these people want 880 W more than the line can bring from a 12 MW dam.
  var census = first_census()
  census[:alderby] = 7_844
  expect_true_causes(Outlook(Company()), Report(Works(), census, 2).flows.ordinary.evening)
}

test "the notes for a year ahead are the ones that the player gets when it comes" (seed: u64) {
  var rng = random.new(seed)
  var company = drawn_company(edit rng)
  forecast = Outlook(company)
  for _ in 0..rng.below(30) { _ = company.run_year() }

  (year, period) = (company.year(), Period.all[rng.below(3)])
  present = Outlook(company)
  for in_storm in [false, true] {
    expect about_network(forecast, year, period, in_storm)
      == about_network(present, year, period, in_storm)
  }
}

test "a company is told that it's overdrawn just when it is, and never then to buy" (seed: u64) {
  var rng = random.new(seed)
  var company = drawn_company(edit rng)
  for _ in 0..rng.below(30) { _ = company.run_year() }

  said = about_network(Outlook(company), company.year(), Period.all[rng.below(3)], rng.chance(0.5))
    .map(note => note.text)
    .join(" ")
  expect said.contains("overdrawn") == (company.cash < 0)
  if company.cash < 0 {
    expect not ["Press", "add ", "try ", "elect "].any(word => said.contains(word))
  }
}

fn times_named(notes: [Note], opening: Str) -> List<Period> {
  Period.all.filter(
    time => notes.any(note => note.text.starts_with(opening) and note.text.contains(time.name))
  )
}

test "with nothing else to say, the engineer names just the times that have trouble" (seed: u64) {
  var rng = random.new(seed)
  ahead = Outlook(drawn_company(edit rng))
  (shortage_opening, stranding_opening) = ("You’re short of power", "Power is stranded")
  for shown in ahead.reports {
    short = Period.all.filter(
      time => valley.towns.any(
        town => ahead.works.reaches(town)
          and readings.is_short(shown.flows.ordinary.during(time), town)
      )
    )
    stranded = Period.all.filter(
      time => Place.all.any(
        place => readings.stranded(shown.flows.ordinary.during(time), place) > 0
      )
    )

    notes = about_network(ahead, shown.year, Period.all[rng.below(3)], false)
    has_other_notes = notes.any(
      note => not (note.text.starts_with(shortage_opening)
        or note.text.starts_with(stranding_opening))
    )
    expect times_named(notes, shortage_opening) == if has_other_notes { [] } else { short }
    expect times_named(notes, stranding_opening) == if has_other_notes { [] } else { stranded }
  }
}

// Reads a preview's sentences back: each line that's said to fill, when, and when it would have.
fn lines_said_to_fill(notes: [Note], this_year: Int) -> List<(Route, Int, Int?)> {
  notes.flat_map(note => {
    if not (note.text.starts_with("It pushes") or note.text.starts_with("It fills")) { return [] }

    years =
      note.text.replace(",", "").replace(".", "").words().list().filter_map(word => word.to_int())
    year = if note.text.ends_with("at once.") { this_year } else { years[0] }
    Route.all
      .filter(route => note.text.contains(route.title()))
      .map(route => (route, year, years.get(1)))
  })
}

test "a preview names just the lines that a plain model fills sooner, soonest first" (seed: u64) {
  set_time_limit(240s)
  var rng = random.new(seed)
  var company = Company(), plain = Model()
  for _ in 0..rng.below(25) {
    order = plain.drawn_order(edit rng)
    (company, plain) = (company.supposing([order]), plain.having([order]))
  }

  years_run = rng.below(30)
  for _ in 0..years_run { _ = company.run_year() }
  plain = plain.after_years(years_run)

  var plan = List<Order>()
  for _ in 0..=rng.below(6) { plan.push(plain.having(plan).drawn_order(edit rng)) }

  without = plain.years_full()
  var expected = List<(Route, Int, Int?)>()
  for route, year in plain.having(plan).years_full() {
    was = without.get(route)
    if year < (was else 31) {
      expected.push((route, year, if year == plain.year() { none } else { was }))
    }
  }

  notes = about_plan(Outlook(company), Outlook.with_plan(company, plan))
  said = lines_said_to_fill(notes, plain.year())
  expect said.sorted_by(each => Int(each.0)) == expected.sorted_by(each => Int(each.0))
  expect said == said.sorted_by(each => each.1)
}
