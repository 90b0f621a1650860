import test_tabs { BrowserTab, css }
import ../player { cells, open_after, spot, standing }
import ../rules/samples { steel, timber, years }

with test_tabs

// The towns want 9.4 MW in the evening. The line brings 8 MW, and a diesel set makes the rest.
fn open_with_diesel() -> BrowserTab {
  open_after([:build([timber(:alderby_kingsmead), :plant(:kingsmead, 1)])])
}

test "the bills and the costs add up to the profit" {
  // Diesel makes 1.4 × 5 × 365 = 2,555 units at $90, and the dam the other 54,228 at $4.
  tab = open_with_diesel()
  expect tab.texts(css(".sums"))
    == ["$3,974,740 sales − $446,862 running costs − $728,000 upkeep = $2,799,878 profit"]
  expect cells(tab)[..6] == ["High Fold", "1,000", "0", "6,040", "0", "$0"]
  expect cells(tab)[6..12] == ["Alderby", "2,400", "2,400", "14,497", "14,497", "$1,014,790"]
}

test "diesel runs only while the line from the dam is full" {
  tab = open_with_diesel()
  tab.click("Generators")
  expect cells(tab)[..5] == ["Heron Dam hydro", "$4", "12.0 MW", "8.0 MW", "1.4 MW"]
  expect cells(tab)[5..] == ["Kingsmead diesel", "$90", "2.0 MW", "1.4 MW", "0.0 MW"]
  tab.click("Night")
  expect cells(tab)[..5] == ["Heron Dam hydro", "$4", "12.0 MW", "4.2 MW", "0.0 MW"]
  expect cells(tab)[5..] == ["Kingsmead diesel", "$90", "2.0 MW", "0.0 MW", "0.0 MW"]
}

test "lines are listed with the fullest first" {
  tab = open_after([:build([timber(:alderby_kingsmead), steel(:heron_alderby)])])
  tab.click("Lines")

  // Kingsmead passes 8 MW in year 3, when it has 7,717 people at 1,040 W.
  expect cells(tab)[..6] == ["Alderby – Kingsmead", "Timber poles", "12.6 Ω", "7.0 MW", "88%", "3"]
  expect cells(tab)[6..] == ["Heron Dam – Alderby", "Steel masts", "3.6 Ω", "9.4 MW", "39%", ""]
}

test "a storm's repair and compensation are in the books, which still add up" {
  tab = open_after(years(8))
  expect tab.texts(css(".sums")) == [
    "$1,451,730 sales − $82,959 running costs − $648,000 upkeep − $120,000 repair − $815,800 compensation = −$215,029 profit",
  ]
  expect cells(tab)[8..16]
    == ["Alderby", "3,542", "3,542", "24,819", "20,739", "$1,451,730", "4,079", "$815,800"]
  expect cells(tab)[6..8] == ["0", "$0"]

  // The next year has no storm, even if the bills were sorted by a column that's gone.
  tab.click("Compensation")
  tab.click("Run the year")
  expect cells(tab).size == 6 * 8 and not tab.has_text(css(".sums"), "repair")
}

test "a company that has scrapped everything has empty books, and nothing to call on" {
  tab = open_after([])
  tab.click(spot("Heron Dam"))
  tab.click("Remove a dam turbine")
  tab.click(spot("Heron Dam – Alderby"))
  tab.click("Take it down")
  tab.click("Go ahead")
  expect standing(tab) == ["1 of 30", "$8.0M", "$0", "0"]

  // A selection would hide Cheapest first anyway.
  tab.click("Close")
  expect not tab.is_visible("Cheapest first")
  tab.click("Generators")
  expect tab.is_visible("You have no generators.")
  tab.click("Lines")
  expect tab.is_visible("You have no lines.")
}
