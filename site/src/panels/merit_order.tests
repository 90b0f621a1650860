import test_tabs { BrowserTab, css }
import ../player { open_after }
import ../rules/company { Move }
import ../rules/samples { timber, winning_game }

with test_tabs

test "the dam comes before the towns' diesel sets, and is marked when a line holds it back" {
  // Kingsmead's set makes the 1.4 MW that the line can't bring, and Thornby's makes 1.8 MW alone.
  tab = open_after([
    :build([timber(:alderby_kingsmead), :plant(:kingsmead, 1), :plant(:thornby, 1)]),
  ])
  expect tab.texts(css(".merit li span"))
    == ["$4", "Heron Dam", "8.0 of 12.0 MW", "$90", "Town diesel", "3.2 of 4.0 MW"]
  expect tab.texts(css(".merit .held")) == ["8.0 of 12.0 MW"]
}

fn last_two_rungs(tab: BrowserTab) -> List<Text> {
  texts = tab.texts(css(".merit li span"))
  texts[texts.size - 6..]
}

test "a coal strike puts coal after gas, and the engineer says so" {
  tab = open_after(winning_game(17) + [Move.build([:plant(:blackseam, 1)])])
  expect last_two_rungs(tab)
    == ["$35", "Blackseam", "14.1 of 30.0 MW", "$55", "Gull Point", "15.3 of 30.0 MW"]

  tab.type("Look ahead to year", "18")
  expect last_two_rungs(tab)
    == ["$55", "Gull Point", "16.0 of 30.0 MW", "$70", "Blackseam", "14.6 of 30.0 MW"]
  notes = tab.texts(css(".engineer li"))
  expect notes.has(
    "With 3 lines full, power is stranded at Blackseam and Gull Point. Select a red line to strengthen it."
  )
  expect notes.has("Coal strike in year 18. Coal costs twice as much, which is more than gas.")
}
