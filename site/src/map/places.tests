import test_tabs { BrowserTab, css }
import ../player { open_after, open_overloaded }
import ../rules/samples { years }

with test_tabs

fn caption(tab: BrowserTab, place: Place) -> Text {
  tab.texts(css("[data-place={place.name}] .caption")).join(", ")
}

// How many of a town's houses are lit, and how many it has.
fn houses(tab: BrowserTab, town: Place) -> (Int, Int) {
  selector = "[data-buildings={town.name}] .house"
  (tab.count(css("{selector}.lit")), tab.count(css(selector)))
}

test "each place says what it makes, gets or wants" {
  tab = open_overloaded()
  expect caption(tab, :heron_dam) == "makes 8.0 MW, 1.4 stranded"
  expect caption(tab, :saltmouth) == "wants 12.0 MW"
  expect caption(tab, :far_falls) == "hydro site"
  tab.click("Night")
  expect caption(tab, :heron_dam) == "makes 4.2 MW"
  expect caption(tab, :alderby) == "uses 1.1 MW"
}

test "a town that's short has only some of its houses lit" {
  tab = open_after([:build([:plant(:saltmouth, 3)])])
  expect caption(tab, :saltmouth) == "6.0 of 12.0 MW, diesel 6.0"
  expect houses(tab, :saltmouth) == (4, 8)
}

test "a lit town gains houses, and a dark one doesn't" {
  tab = open_after([])
  expect (houses(tab, :alderby), houses(tab, :millbeck)) == ((3, 3), (0, 4))
  later = open_after(years(15))
  expect (houses(later, :alderby), houses(later, :millbeck)) == ((5, 5), (0, 4))
}

test "the smelter comes to Slatewell in year 15, and wants 15 MW at all hours" {
  tab = open_after([])
  smelter = css("[data-buildings=slatewell] .smelter")
  tab.type("Look ahead to year", "14")
  expect caption(tab, :slatewell) == "wants 4.0 MW" and tab.count(smelter) == 0

  tab.type("Look ahead to year", "15")
  expect caption(tab, :slatewell) == "wants 19.1 MW" and tab.count(smelter) == 1
  expect tab.texts(css(".banner span")) == ["The smelter", "Looking at year 15"]
  tab.click("Night")
  expect caption(tab, :slatewell) == "wants 16.8 MW"
}
