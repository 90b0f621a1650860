import test_tabs { BrowserTab, css }
import ../player { open_after, spot }
import ../rules/model
import ../rules/samples { in_first_storm, loop_by_high_fold, timber, years }

with test_tabs

test "a junction lists what enters and what leaves, and the two agree" {
  tab = open_after([:build([timber(:heron_thornby), timber(:alderby_thornby)])])
  tab.click(spot("Alderby"))
  expect tab.texts(css("[aria-label=In] dt")) == ["In", "Heron Dam"]
  expect tab.texts(css("[aria-label=In] dd")) == ["2.6 MW", "2.6"]
  expect tab.texts(css("[aria-label=Out] dt")) == ["Out", "Used here", "Thornby"]
  expect tab.texts(css("[aria-label=Out] dd")) == ["2.6 MW", "2.4", "0.2"]
  expect tab.is_visible("All its 2,400 people have light, and 120 more are coming.")
}

test "a line can be chosen from the keyboard, and says which way its power goes" {
  tab = open_after([:build([timber(:fold_alderby)])])
  tab.press_in(spot("High Fold – Alderby"), "enter")
  expect tab.is_visible("14 km. It carries 1.0 of its 8.0 MW toward High Fold.")
  tab.click("Close")
  expect tab.count(css(".inspector")) == 0
}

test "a town that's partly lit says how many have light, and what more diesel would cost" {
  tab = open_after([:build([:plant(:kingsmead, 1)])])
  tab.click(spot("Kingsmead"))
  expect tab.is_visible("2,000 of its 7,000 people have light, and 100 more are coming.")
  expect tab.texts(css("[aria-label=In] dt")) == ["In", "Made here"]
  expect tab.is_visible("1 of 3 diesel sets")
  expect tab.has_text(css(".units small"), "Each is 2 MW for $600k, and runs at $90 a unit.")
}

fn without(tab: BrowserTab, title: Str) -> List<Text> {
  tab.press_in(spot(title), "enter")
  tab.texts(css(".without"))
}

test "a line says how much less would reach towns without it, whichever day is shown" {
  tab = open_after(in_first_storm(loop_by_high_fold + [timber(:alderby_kingsmead)]))
  expect without(tab, "Alderby – Kingsmead")
    == ["Without it, 6.0 MW less would reach towns in the evening."]
  tab.click("Night")
  expect without(tab, "Heron Dam – Alderby")
    == ["Without it, 3.3 MW less would reach towns in the evening."]
  tab.click("Show the storm")
  expect without(tab, "Alderby – Kingsmead")
    == ["Without it, 6.0 MW less would reach towns on an ordinary evening."]
}

test "a line's loss is for the year and the plan that are shown, and great pylons have none" {
  tab = open_after([])
  expect without(tab, "Heron Dam – Alderby")[0].contains("2.4 MW less")
  tab.type("Look ahead to year", "3")
  expect without(tab, "Heron Dam – Alderby")[0].contains("2.8 MW less")
  for title in ["Heron Dam – High Fold", "High Fold – Alderby"] { _ = without(tab, title) }
  expect without(tab, "Heron Dam – Alderby")
    == ["Without it, just as much would reach towns in the evening."]
  tab.click("Great pylons")
  expect tab.count(css(".without")) == 0
}

test "a line that holds the others back says that more would get through without it" {
  // With 8 MW on the short side of this loop, the long side gets y, where 18y + 13.5(y − 1) is
  // 10.8 × 8 + 5.4(4 − y). That's 3.29 MW, where the dam's two lines alone would carry 12.
  tab = open_after([:build(model.opening)])
  _ = without(tab, "Alderby – Millbeck")
  tab.click("Steel masts")
  expect tab.texts(css(".without")) == ["Without it, 0.7 MW more would reach towns in the evening."]
}

test "a town says how the storm holds back its growth" {
  tab = open_after(years(8))
  tab.click(spot("Alderby"))
  expect tab.is_visible(
    "All its 3,542 people have light, but none in the storm, so it isn’t growing."
  )
  tab.click("Show the storm")
  expect tab.is_visible("Its 3,542 people have no light in the storm, so it isn’t growing.")
  tab.click("Add a diesel set")
  expect tab.is_visible(
    "1,724 of its 3,542 people have light in the storm, and 86 more are coming."
  )
  tab.click("Show the storm")
  expect tab.is_visible(
    "All its 3,542 people have light, but only 1,724 in the storm, so 86 more are coming."
  )
}

test "a solar site, a wind site and a bare junction each say what they're good for" {
  tab = open_after([])
  tab.click(spot("Sunny Bank"))
  expect tab.has_text(css(".units small"), "It gives 80% by day, and 10% in the evening.")
  tab.click(spot("Gale Moor"))
  expect tab.has_text(css(".units small"), "It gives 40% in the evening, and 70% at night.")
  tab.click(spot("Crossways"))
  expect tab.texts(css(".inspector .summary")) == ["Nobody lives here, but lines can meet."]
}
