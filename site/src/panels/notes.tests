import test_tabs { BrowserTab, css }
import ../player { open_after, open_overloaded, timber, years }

with test_tabs

fn notes_in(tab: BrowserTab) -> List<Text> { tab.texts(css(".engineer li")) }

test "a new player is told what to do first, and what's coming" {
  notes = notes_in(open_after([]))
  expect notes.size == 2 and notes[0].contains("Press a +")
  expect notes[1] == "As things stand, Alderby will go short in year 20."
}

test "a shortage behind a full line is blamed on that line" {
  notes = notes_in(open_overloaded())
  expect notes[0].starts_with("You’re 1.4 MW short in ") and not notes[0].contains("flat out")
  expect notes[1].starts_with("With Heron Dam – Alderby full, 4.0 MW is stranded at Heron Dam.")
}

test "a shortage in a drought is blamed on the generators" {
  // The two towns want 8.1 MW in year 7, and the dam makes 60% of 12.
  notes = notes_in(open_after([:build([timber(:alderby_millbeck)])] + years(6)))
  expect notes[0].starts_with("You’re 0.9 MW short in ") and notes[0].contains("flat out")
  expect notes[1] == "Drought in year 7. Hydro plants make only 60% of their usual power."
  expect notes[2] == "As things stand, Heron Dam – Alderby will be full in year 8."
}
