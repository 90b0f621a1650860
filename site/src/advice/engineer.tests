import random { Rng }
import test_tabs { BrowserTab, css }
import ../player { open_after, open_overloaded, standing }
import ../power/dispatch { dispatch }
import ../power/grid { Grid, Line }
import ../rules/census { first_census }
import ../rules/company { Company, Move }
import ../rules/day { flow_without }
import ../rules/model { Model }
import ../rules/samples {
  in_first_storm, loop_by_high_fold, pylons, steel, timber, winning_game, years,
}
import ../rules/works { Order, Works }

fn notes_in(tab: BrowserTab) -> List<Text> { tab.texts(css(".engineer li")) }

test "a new player is told what to do first, and what's coming" with test_tabs {
  notes = notes_in(open_after([]))
  expect notes.size == 3 and notes[0].contains("Press a blue +")
  expect notes[2] == "As things stand, Alderby will go short in year 22."
}

test "a shortage behind a full line is blamed on that line" with test_tabs {
  notes = notes_in(open_overloaded())
  expect notes[0]
    == "You’re 1.4 MW short in Kingsmead. A line is full, so try a stronger one or another path."
  expect notes[1].starts_with("With Heron Dam – Alderby full, power is stranded at Heron Dam.")
}

test "a shortage in a drought is blamed on the generators" with test_tabs {
  // The two towns want 8.1 MW in year 7, and the dam makes 60% of 12.
  notes = notes_in(open_after([:build([timber(:alderby_millbeck)])] + years(6)))
  expect notes[0].starts_with("You’re 0.9 MW short in ") and notes[0].contains("No spare power")
  expect notes[1] == "Drought in year 7. Hydro plants make only 60% of their usual power."
  expect notes[2].starts_with("Storm in year 9.")
  expect notes[3] == "As things stand, Heron Dam – Alderby will be full in year 8."
}

test "a town that's short of generators isn't told about a full line on another network"
    with test_tabs {
  // No line reaches Saltmouth, which wants 12 MW and has one 2 MW set.
  notes = notes_in(open_after([:build([timber(:alderby_kingsmead), :plant(:saltmouth, 1)])]))
  expect notes.any(note => note.starts_with("You’re 10.0 MW short in Saltmouth. No spare power"))
}

const all_is_well = "All’s well along the wires."

test "on a quiet night, the engineer names the times of day that have trouble" with test_tabs {
  tab = open_after(winning_game(1))
  tab.click("Night")
  expect not tab.is_visible(all_is_well)
  expect notes_in(tab) == ["You’re short of power by day and in the evening."]
  tab.click("Evening")
  expect notes_in(tab)[0]
    .starts_with("You’re 13.4 MW short in High Fold, Alderby, Millbeck, Kingsmead and Saltmouth.")
}

test "power that's stranded at another time is named, in the year that's shown" with test_tabs {
  // In year 30, the two towns want 19.4 MW in the evening, and the dam and the diesel make 18. By
  // day there's enough, but diesel runs while the dam is held to 11.4 MW by Alderby's full line.
  tab = open_after([:build([timber(:heron_fold), :plant(:alderby, 3)])])
  tab.click("Night")
  expect not notes_in(tab).any(note => note.contains("stranded"))
  tab.type("Look ahead to year", "30")
  expect notes_in(tab) == ["You’re short of power in the evening.", "Power is stranded by day."]
}

test "all's well when no time of day has trouble" with test_tabs {
  orders = [Order.line(:heron_alderby, none), timber(:heron_fold), timber(:heron_thornby)]
  tab = open_after(years(29) + [Move.build(orders)])
  for period in ["Day", "Evening", "Night"] {
    tab.click(period)
    expect tab.is_visible(all_is_well)
  }
}

test "looking ahead past a drought still warns of a town's next shortage" with test_tabs {
  tab = open_after([:build([timber(:heron_fold)])])
  tab.type("Look ahead to year", "26")
  expect notes_in(tab).has("As things stand, High Fold will go short in year 27.")
}

test "an overdrawn company is told to take things down, and not to buy" with test_tabs {
  tab = open_after([:build([:plant(:heron_dam, 0), steel(:heron_fold)])] + years(2))
  expect standing(tab)[1] == "−$304k"
  expect notes_in(tab) == [
    "The company is overdrawn in year 3, so it can’t buy anything. Taking things down saves upkeep.",
    "You’re 3.5 MW short in High Fold and Alderby. No spare power is connected there.",
  ]

  // A year earlier it still had $48,000, though it was about to lose more.
  tab.click("Undo")
  expect notes_in(tab).size == 1 and notes_in(tab)[0].ends_with("add a generator.")
}

fn storm_notes(tab: BrowserTab) -> List<Text> {
  notes_in(tab).filter(note => note.lower_ascii().contains("storm"))
}

test "the engineer names the storm's line, its towns and its cost from two years before"
    with test_tabs {
  tab = open_after(years(5))
  for year in 6..=10 {
    expected: List<Text> = if year is 6 | 10 {
      []
    } else {
      [
        "Storm in year 9. It fells one timber or steel line. As things stand, Heron Dam – Alderby would be"
          + " down for 60 days, and Alderby would lose power. You’d pay $935,800: $120,000 for the repair"
          + " and $815,800 in compensation.",
      ]
    }

    expect storm_notes(tab) == expected
    tab.click("Run the year")
  }
}

test "the engineer names just the towns that would lose power, and says if nothing would fall"
    with test_tabs {
  (orders, words): (List<Order>, Str) = each(
    (loop_by_high_fold, "High Fold would be down for 60 days, and no town would lose power."),
    (loop_by_high_fold + [timber(:alderby_kingsmead)], "days, and Kingsmead would lose power."),
    (
      [timber(:heron_thornby), timber(:thornby_kingsmead), timber(:alderby_kingsmead)],
      "days, and Alderby, Thornby and Kingsmead would lose power.",
    ),
    ([pylons(:heron_alderby)], "As things stand, you have none."),
  )
  expect storm_notes(open_after(in_first_storm(orders)))[0].contains(words)
}

test "the notes follow the switch, and blame a shortage on the fallen line" with test_tabs {
  tab = open_after(in_first_storm([timber(:fold_alderby)]))
  expect notes_in(tab)[0].starts_with("Storm in year 9.")
  tab.click("Show the storm")
  expect notes_in(tab)[0]
    == "You’re 5.3 MW short in High Fold and Alderby. The fallen line has cut off the spare power, so try a second path."
  expect notes_in(tab)[1].starts_with("Storm in year 9.")
}

// A network that has grown from the dam, and a town with a diesel set, which it may not reach.
fn drawn_company(edit rng: Rng) -> Company {
  var orders: List<Order> = [:plant(valley.towns[rng.below(valley.towns.size)], 1)]
  for _ in 0..rng.below(15) { orders.push(Model().having(orders).drawn_order(edit rng)) }

  Company().supposing(orders)
}

// Tries each shortage's remedy: the lines are to blame just when stronger ones would deliver more.
fn expect_true_causes(ahead: Outlook, flow: Flow, fallen: Route? = none) {
  lines = flow.grid.lines.map(line => Line { ..line, limit: 100 * line.limit })
  freed = dispatch(Grid { ..flow.grid, lines })
  notes = shortages(ahead, flow, fallen).map(trouble => trouble.with_remedy)
  for town in valley.towns {
    named = notes.filter(note => note.contains(town.title))
    expect named.size
      == if ahead.works.reaches(town) and readings.is_short(flow, town) { 1 } else { 0 }
    note = named.first() else continue

    network = readings.network_of(flow, town)
    gain = network.sum(place => readings.delivered(freed, place) - readings.delivered(flow, place))
    if note.contains("add a generator") {
      // A kilowatt or so is only rounding.
      expect gain < 1100 and network.any(place => readings.is_short(freed, place))
    } else if note.contains("The fallen line") {
      // Putting it back would bring more.
      var mended = copy lines
      mended[Int(fallen else panic("nothing fell"))].limit = 1_000_000_000
      expect gain < 1100
      expect dispatch(Grid { ..flow.grid, lines: mended }).delivered.sum() > freed.delivered.sum()
    } else {
      expect gain > 0
    }
  }
}

test "a short town is told to add a generator just when stronger lines wouldn't help" (seed: u64) {
  var rng = random.new(seed)
  ahead = Outlook(drawn_company(edit rng))
  for period in Period.all {
    expect_true_causes(ahead, ahead.reports[rng.below(30)].flows.ordinary.during(period))
  }
}

test "in a storm, a shortage is blamed on the fallen line only if that would bring more" (
  seed: u64,
) {
  var rng = random.new(seed)
  ahead = Outlook(drawn_company(edit rng))
  stormy = ahead.in_year([9, 13, 20, 29][rng.below(4)])
  for period in Period.all {
    expect_true_causes(ahead, stormy.flows.during(period, true), fallen: stormy.flows.outage?.route)
  }
}

test "power beyond the fallen line isn't called spare if the towns there want it" {
  // Kingsmead and Alderby want 9.4 MW and Millbeck 3, so the dam's 12 MW are all spoken for.
  lines = [Route.alderby_kingsmead, :alderby_millbeck, :fold_alderby].map(timber)
  ahead = Outlook(Company().supposing(lines))
  flow = flow_without(ahead.now().flows.ordinary.evening, :fold_alderby)
  expect readings.has_spare_power(flow, :alderby)
  expect cause_for(flow, some(:fold_alderby), :high_fold) == :no_power
}

test "even a few watts' shortage behind a full line is blamed on that line" {
  // At 1,020 W each, these people want 880 W more than the line can bring from a 12 MW dam.
  var census = first_census()
  census[:alderby] = 7_844
  expect_true_causes(Outlook(Company()), Report(Works(), census, 2).flows.ordinary.evening)
}

test "the notes for a year ahead are the ones that the player gets when it comes" (seed: u64) {
  var rng = random.new(seed)
  var company = drawn_company(edit rng)
  forecast = Outlook(company)
  for _ in 0..rng.below(30) { _ = company.run_year() }

  (year, period) = (company.year(), Period.all[rng.below(3)])
  present = Outlook(company)
  for in_storm in [false, true] {
    expect about_network(forecast, year, period, in_storm)
      == about_network(present, year, period, in_storm)
  }
}

test "a company is told that it's overdrawn just when it is, and never then to buy" (seed: u64) {
  var rng = random.new(seed)
  var company = drawn_company(edit rng)
  for _ in 0..rng.below(30) { _ = company.run_year() }

  said = about_network(Outlook(company), company.year(), Period.all[rng.below(3)], rng.chance(0.5))
    .map(note => note.text)
    .join(" ")
  expect said.contains("overdrawn") == (company.cash < 0)
  if company.cash < 0 {
    expect not ["Press", "add ", "try ", "elect "].any(word => said.contains(word))
  }
}

fn times_named(notes: [Note], opening: Str) -> List<Period> {
  Period.all.filter(
    time => notes.any(note => note.text.starts_with(opening) and note.text.contains(time.name))
  )
}

test "with nothing else to say, the engineer names just the times that have trouble" (seed: u64) {
  var rng = random.new(seed)
  ahead = Outlook(drawn_company(edit rng))
  (shortage_opening, stranding_opening) = ("You’re short of power", "Power is stranded")
  for shown in ahead.reports {
    short = Period.all.filter(
      time => valley.towns.any(
        town => ahead.works.reaches(town)
          and readings.is_short(shown.flows.ordinary.during(time), town)
      )
    )
    stranded = Period.all.filter(
      time => Place.all.any(
        place => readings.stranded(shown.flows.ordinary.during(time), place) > 0
      )
    )

    notes = about_network(ahead, shown.year, Period.all[rng.below(3)], false)
    has_other_notes = notes.any(
      note => not (note.text.starts_with(shortage_opening)
        or note.text.starts_with(stranding_opening))
    )
    expect times_named(notes, shortage_opening) == if has_other_notes { [] } else { short }
    expect times_named(notes, stranding_opening) == if has_other_notes { [] } else { stranded }
  }
}
