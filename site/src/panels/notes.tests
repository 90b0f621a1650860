import test_tabs { BrowserTab, css }
import ../player { open_after, open_overloaded, spot, standing }
import ../rules/company { Move }
import ../rules/samples {
  in_first_storm, loop_by_high_fold, pylons, steel, timber, winning_game, years,
}
import ../rules/works { Order }

with test_tabs

fn notes_in(tab: BrowserTab) -> List<Text> { tab.texts(css(".engineer li")) }

test "a new player is told what to do first, and what's coming" {
  notes = notes_in(open_after([]))
  expect notes.size == 3 and notes[0].contains("Press a blue +")
  expect notes[2] == "As things stand, Alderby will go short in year 22."
}

test "a shortage behind a full line is blamed on that line" {
  notes = notes_in(open_overloaded())
  expect notes[0]
    == "You’re 1.4 MW short in Kingsmead. A line is full, so try a stronger one or another path."
  expect notes[1].starts_with("With Heron Dam – Alderby full, power is stranded at Heron Dam.")
}

test "a shortage in a drought is blamed on the generators" {
  // The two towns want 8.1 MW in year 7, and the dam makes 60% of 12.
  notes = notes_in(open_after([:build([timber(:alderby_millbeck)])] + years(6)))
  expect notes[0].starts_with("You’re 0.9 MW short in ") and notes[0].contains("No spare power")
  expect notes[1] == "Drought in year 7. Hydro plants make only 60% of their usual power."
  expect notes[2].starts_with("Storm in year 9.")
  expect notes[3] == "As things stand, Heron Dam – Alderby will be full in year 8."
}

test "a town that's short of generators isn't told about a full line on another network" {
  // No line reaches Saltmouth, which wants 12 MW and has one 2 MW set.
  notes = notes_in(open_after([:build([timber(:alderby_kingsmead), :plant(:saltmouth, 1)])]))
  expect notes.any(note => note.starts_with("You’re 10.0 MW short in Saltmouth. No spare power"))
}

const all_is_well = "All’s well along the wires."

test "on a quiet night, the engineer names the times of day that have trouble" {
  tab = open_after(winning_game(1))
  tab.click("Night")
  expect not tab.is_visible(all_is_well)
  expect notes_in(tab) == ["You’re short of power by day and in the evening."]
  tab.click("Evening")
  expect notes_in(tab)[0]
    .starts_with("You’re 13.4 MW short in High Fold, Alderby, Millbeck, Kingsmead and Saltmouth.")
}

test "power that's stranded at another time is named, in the year that's shown" {
  // In year 30, the two towns want 19.4 MW in the evening, and the dam and the diesel make 18. By
  // day there's enough, but diesel runs while the dam is held to 11.4 MW by Alderby's full line.
  tab = open_after([:build([timber(:heron_fold), :plant(:alderby, 3)])])
  tab.click("Night")
  expect not notes_in(tab).any(note => note.contains("stranded"))
  tab.type("Look ahead to year", "30")
  expect notes_in(tab) == ["You’re short of power in the evening.", "Power is stranded by day."]
}

test "all's well when no time of day has trouble" {
  orders = [Order.line(:heron_alderby, none), timber(:heron_fold), timber(:heron_thornby)]
  tab = open_after(years(29) + [Move.build(orders)])
  for period in ["Day", "Evening", "Night"] {
    tab.click(period)
    expect tab.is_visible(all_is_well)
  }
}

test "looking ahead past a drought still warns of a town's next shortage" {
  tab = open_after([:build([timber(:heron_fold)])])
  tab.type("Look ahead to year", "26")
  expect notes_in(tab).has("As things stand, High Fold will go short in year 27.")
}

test "a planned generator is flagged until a line leads from it to a town" {
  tab = open_after([])
  tab.click(spot("Gull Point"))
  tab.click("Add a gas turbine")
  tab.press_in(spot("Blackseam – Gull Point"), "enter")
  expect tab.is_visible("No line leads from Gull Point to a town yet.")
  tab.press_in(spot("Saltmouth – Gull Point"), "enter")
  expect not tab.is_visible("No line leads from Gull Point to a town yet.")
}

test "a plan says so when it fills a line at once, or relieves one" {
  tab = open_after([])
  tab.click(spot("Alderby – Kingsmead"))
  expect tab.is_visible("It pushes Heron Dam – Alderby to its limit at once.")
  tab.click("Build for $1.4M")
  tab.press_in(spot("Heron Dam – Alderby"), "enter")
  tab.click("Steel masts")
  expect tab.is_visible("It relieves Heron Dam – Alderby.")
}

fn fill_notes(tab: BrowserTab) -> List<Text> {
  tab.texts(css(".plan .notes li"))
    .filter(note => note.starts_with("It pushes") or note.starts_with("It fills"))
}

test "a preview names all six lines that a plan fills sooner, and not one that's full anyway" {
  tab = open_after(winning_game(11))
  tab.press_in(spot("Heron Dam – Alderby"), "enter")
  tab.click("Take it down")
  expect fill_notes(tab) == [
    "It pushes Heron Dam – High Fold, Heron Dam – Thornby, Millbeck – Crossways and Thornby – Kingsmead to their limits at once.",
    "It fills Slatewell – Blackseam and Blackseam – Gull Point in year 15, instead of year 16.",
  ]
}

test "a preview names a line that the plan itself strings" {
  tab = open_after([])
  for title in ["Heron Dam – Thornby", "Thornby – Kingsmead"] { tab.press_in(spot(title), "enter") }
  expect fill_notes(tab) == ["It pushes Heron Dam – Thornby to its limit at once."]
}

test "a preview names a line whose wire the plan changes, if it then fills sooner" {
  tab = open_overloaded()
  tab.press_in(spot("Heron Dam – Alderby"), "enter")
  tab.click("Steel masts")
  expect tab.is_visible("It relieves Heron Dam – Alderby.")
  expect fill_notes(tab) == ["It fills Alderby – Kingsmead in year 3."]
  tab.click("Build for $4.3M")
  tab.click("Timber poles")
  expect fill_notes(tab) == ["It pushes Heron Dam – Alderby to its limit at once."]
}

test "an overdrawn company is told to take things down, and not to buy" {
  tab = open_after([:build([:plant(:heron_dam, 0), steel(:heron_fold)])] + years(2))
  expect standing(tab)[1] == "−$304k"
  expect notes_in(tab) == [
    "The company is overdrawn in year 3, so it can’t buy anything. Taking things down saves upkeep.",
    "You’re 3.5 MW short in High Fold and Alderby. No spare power is connected there.",
  ]

  // A year earlier it still had $48,000, though it was about to lose more.
  tab.click("Undo")
  expect notes_in(tab).size == 1 and notes_in(tab)[0].ends_with("add a generator.")
}

fn storm_notes(tab: BrowserTab) -> List<Text> {
  tab.texts(css(".notes li")).filter(note => note.lower_ascii().contains("storm"))
}

test "the engineer names the storm's line, its towns and its cost from two years before" {
  tab = open_after(years(5))
  for year in 6..=10 {
    expected: List<Text> = if year is 6 | 10 {
      []
    } else {
      [
        "Storm in year 9. It fells one timber or steel line. As things stand, Heron Dam – Alderby would be"
          + " down for 60 days, and Alderby would lose power. You’d pay $935,800: $120,000 for the repair"
          + " and $815,800 in compensation.",
      ]
    }

    expect storm_notes(tab) == expected
    tab.click("Run the year")
  }
}

test "the engineer names just the towns that would lose power, and says if nothing would fall" {
  (orders, words): (List<Order>, Str) = each(
    (loop_by_high_fold, "High Fold would be down for 60 days, and no town would lose power."),
    (loop_by_high_fold + [timber(:alderby_kingsmead)], "days, and Kingsmead would lose power."),
    (
      [timber(:heron_thornby), timber(:thornby_kingsmead), timber(:alderby_kingsmead)],
      "days, and Alderby, Thornby and Kingsmead would lose power.",
    ),
    ([pylons(:heron_alderby)], "As things stand, you have none."),
  )
  expect storm_notes(open_after(in_first_storm(orders)))[0].contains(words)
}

test "the notes follow the switch, and blame a shortage on the fallen line" {
  tab = open_after(in_first_storm([timber(:fold_alderby)]))
  expect notes_in(tab)[0].starts_with("Storm in year 9.")
  tab.click("Show the storm")
  expect notes_in(tab)[0]
    == "You’re 5.3 MW short in High Fold and Alderby. The fallen line has cut off the spare power, so try a second path."
  expect notes_in(tab)[1].starts_with("Storm in year 9.")
}

test "a preview says when a plan changes the next storm's line or its cost" {
  tab = open_after(years(8))
  for title in ["Heron Dam – High Fold", "High Fold – Alderby"] { tab.click(spot(title)) }
  expect storm_notes(tab) == [
    "In year 9’s storm, it changes the line that falls from Heron Dam – Alderby to Heron Dam – High Fold, and cuts the cost from $935,800 to $200,000.",
  ]
  expect tab.texts(css(".figures"))[0] == "−$215k → $1.1M"

  tab.click("Discard")
  tab.click(spot("Heron Dam – Alderby"))
  tab.click("Steel masts")
  expect storm_notes(tab) == ["In year 9’s storm, it cuts the cost from $935,800 to $863,800."]
  tab.click("Great pylons")
  expect storm_notes(tab) == [
    "In year 9’s storm, it leaves no line to fall, where Heron Dam – Alderby would have, and cuts the cost from $935,800 to $0.",
  ]

  tab.click("Build for $10.5M")
  tab.click("Run the year")
  tab.click(spot("High Fold – Alderby"))
  expect storm_notes(tab)[0].starts_with(
    "In year 13’s storm, it lets High Fold – Alderby fall, where no line would have, and raises the cost from $0 to "
  )
}

test "a preview is silent about a storm that it doesn't change, and after the last" {
  (years_run, title) = each((8, "Saltmouth"), (29, "Alderby"))
  tab = open_after(years(years_run))
  tab.click(spot(title))
  tab.click("Add a diesel set")
  expect tab.count(css(".plan")) == 1 and storm_notes(tab).is_empty()
}

test "cutting a town off isn't called a relief, even if avoiding the storm sells more" {
  tab = open_after(years(19) + [Move.build([timber(:fold_alderby)])])
  tab.press_in(spot("Heron Dam – Alderby"), "enter")
  tab.click("Great pylons")
  expect tab.is_visible("It relieves Heron Dam – Alderby.")
  tab.press_in(spot("High Fold – Alderby"), "enter")
  tab.click("Take it down")
  expect not tab.is_visible("It relieves Heron Dam – Alderby.")
}
