import random
import test_tabs { BrowserTab, css }
import ../player { open_after, open_overloaded, spot }
import ../rules/company { Company, Move }
import ../rules/model { Model }
import ../rules/samples { timber, winning_game, years }
import ../rules/works { Order }

fn notes_in(tab: BrowserTab) -> List<Text> { tab.texts(css(".plan .notes li")) }

test "a preview says when a line will fill, what a storm will cost and when it pays"
    with test_tabs {
  tab = open_after([])
  tab.click(spot("Alderby – Millbeck"))

  // The two towns want 7.6 MW in year 6, and 8.1 MW in year 7, when a drought holds the dam to 7.2.
  expect notes_in(tab) == [
    "It fills Heron Dam – Alderby in year 8, instead of year 22.",
    "In year 9’s storm, it raises the cost from $935,800 to $1,870,200.",
    "It pays for itself in year 2.",
  ]
}

test "the preview warns of an expensive line that would overload an old one" with test_tabs {
  // The dam's 12 MW all get out, by its two lines. Pylons would tie those into a loop. With 8 MW on
  // the short side, the long side gets y, where 18y + 13.5(y − 1) = 10.8 × 8 + 1.44(4 − y), so
  // 3.2077 MW.
  tab = open_after([:build(model.opening)])
  tab.click(spot("Alderby – Millbeck"))
  tab.click("Great pylons")
  expect tab.texts(css(".figures"))[1] == "12,000 → 11,207"
  expect tab.texts(css(".figures .loss"))[1] == "11,207"
  expect notes_in(tab) == [
    "With Heron Dam – Alderby full, Heron Dam is cut back by 0.8 MW in the evening.",
    "It takes light from Alderby and Kingsmead.",
    "In year 9’s storm, it changes the line that falls from Heron Dam – Alderby to Heron Dam – High Fold, and cuts the cost from $2,248,000 to $924,800.",
    "By itself, it leaves you poorer at the end.",
  ]
}

test "a planned generator is flagged until a line leads from it to a town" with test_tabs {
  tab = open_after([])
  tab.click(spot("Gull Point"))
  tab.click("Add a gas turbine")
  tab.press_in(spot("Blackseam – Gull Point"), "enter")
  expect tab.is_visible("No line leads from Gull Point to a town yet.")
  tab.press_in(spot("Saltmouth – Gull Point"), "enter")
  expect not tab.is_visible("No line leads from Gull Point to a town yet.")
}

test "a plan says so when it fills a line at once, or relieves one" with test_tabs {
  tab = open_after([])
  tab.click(spot("Alderby – Kingsmead"))
  expect tab.is_visible("It pushes Heron Dam – Alderby to its limit at once.")
  tab.click("Build for $1.4M")
  tab.press_in(spot("Heron Dam – Alderby"), "enter")
  tab.click("Steel masts")
  expect tab.is_visible("It relieves Heron Dam – Alderby.")
}

fn fill_notes(tab: BrowserTab) -> List<Text> {
  notes_in(tab).filter(note => note.starts_with("It pushes") or note.starts_with("It fills"))
}

test "a preview names all six lines that a plan fills sooner, and not one that's full anyway"
    with test_tabs {
  tab = open_after(winning_game(11))
  tab.press_in(spot("Heron Dam – Alderby"), "enter")
  tab.click("Take it down")
  expect fill_notes(tab) == [
    "It pushes Heron Dam – High Fold, Heron Dam – Thornby, Millbeck – Crossways and Thornby – Kingsmead to their limits at once.",
    "It fills Slatewell – Blackseam and Blackseam – Gull Point in year 15, instead of year 16.",
  ]
}

test "a preview names a line that the plan itself strings" with test_tabs {
  tab = open_after([])
  for title in ["Heron Dam – Thornby", "Thornby – Kingsmead"] { tab.press_in(spot(title), "enter") }
  expect fill_notes(tab) == ["It pushes Heron Dam – Thornby to its limit at once."]
}

test "a preview names a line whose wire the plan changes, if it then fills sooner" with test_tabs {
  tab = open_overloaded()
  tab.press_in(spot("Heron Dam – Alderby"), "enter")
  tab.click("Steel masts")
  expect tab.is_visible("It relieves Heron Dam – Alderby.")
  expect fill_notes(tab) == ["It fills Alderby – Kingsmead in year 3."]
  tab.click("Build for $4.3M")
  tab.click("Timber poles")
  expect fill_notes(tab) == ["It pushes Heron Dam – Alderby to its limit at once."]
}

fn storm_notes(tab: BrowserTab) -> List<Text> {
  notes_in(tab).filter(note => note.lower_ascii().contains("storm"))
}

test "a preview says when a plan changes the next storm's line or its cost" with test_tabs {
  tab = open_after(years(8))
  for title in ["Heron Dam – High Fold", "High Fold – Alderby"] { tab.click(spot(title)) }
  expect storm_notes(tab) == [
    "In year 9’s storm, it changes the line that falls from Heron Dam – Alderby to Heron Dam – High Fold, and cuts the cost from $935,800 to $200,000.",
  ]
  expect tab.texts(css(".figures"))[0] == "−$215k → $1.1M"

  tab.click("Discard")
  tab.click(spot("Heron Dam – Alderby"))
  tab.click("Steel masts")
  expect storm_notes(tab) == ["In year 9’s storm, it cuts the cost from $935,800 to $863,800."]
  tab.click("Great pylons")
  expect storm_notes(tab) == [
    "In year 9’s storm, it leaves no line to fall, where Heron Dam – Alderby would have, and cuts the cost from $935,800 to $0.",
  ]

  tab.click("Build for $10.5M")
  tab.click("Run the year")
  tab.click(spot("High Fold – Alderby"))
  expect storm_notes(tab)[0].starts_with(
    "In year 13’s storm, it lets High Fold – Alderby fall, where no line would have, and raises the cost from $0 to "
  )
}

test "a preview is silent about a storm that it doesn't change, and after the last" with test_tabs {
  (years_run, title) = each((8, "Saltmouth"), (29, "Alderby"))
  tab = open_after(years(years_run))
  tab.click(spot(title))
  tab.click("Add a diesel set")
  expect tab.count(css(".plan")) == 1 and storm_notes(tab).is_empty()
}

test "cutting a town off isn't called a relief, even if avoiding the storm sells more"
    with test_tabs {
  tab = open_after(years(19) + [Move.build([timber(:fold_alderby)])])
  tab.press_in(spot("Heron Dam – Alderby"), "enter")
  tab.click("Great pylons")
  expect tab.is_visible("It relieves Heron Dam – Alderby.")
  tab.press_in(spot("High Fold – Alderby"), "enter")
  tab.click("Take it down")
  expect not tab.is_visible("It relieves Heron Dam – Alderby.")
}

// Reads a preview's sentences back: each line that's said to fill, when, and when it would have.
fn lines_said_to_fill(notes: [Note], this_year: Int) -> List<(Route, Int, Int?)> {
  notes.flat_map(note => {
    if not (note.text.starts_with("It pushes") or note.text.starts_with("It fills")) { return [] }

    years =
      note.text.replace(",", "").replace(".", "").words().list().filter_map(word => word.to_int())
    year = if note.text.ends_with("at once.") { this_year } else { years[0] }
    Route.all
      .filter(route => note.text.contains(route.title()))
      .map(route => (route, year, years.get(1)))
  })
}

test "a preview names just the lines that a plain model fills sooner, soonest first" (seed: u64) {
  set_time_limit(240s)
  var rng = random.new(seed)
  var company = Company(), plain = Model()
  for _ in 0..rng.below(25) {
    order = plain.drawn_order(edit rng)
    (company, plain) = (company.supposing([order]), plain.having([order]))
  }

  years_run = rng.below(30)
  for _ in 0..years_run { _ = company.run_year() }
  plain = plain.after_years(years_run)

  var plan = List<Order>()
  for _ in 0..=rng.below(6) { plan.push(plain.having(plan).drawn_order(edit rng)) }

  without = plain.years_full()
  var expected = List<(Route, Int, Int?)>()
  for route, year in plain.having(plan).years_full() {
    was = without.get(route)
    if year < (was else 31) {
      expected.push((route, year, if year == plain.year() { none } else { was }))
    }
  }

  notes = about_plan(Outlook(company), Outlook.with_plan(company, plan))
  said = lines_said_to_fill(notes, plain.year())
  expect said.sorted_by(each => Int(each.0)) == expected.sorted_by(each => Int(each.0))
  expect said == said.sorted_by(each => each.1)
}
