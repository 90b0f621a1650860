import test_tabs { BrowserTab, css, open_tab }
import ../player { open_after, spot, standing }
import ../rules/samples { years }

with test_tabs

fn bar_height(tab: BrowserTab, year: Int, kind: Str) -> F64 {
  style = tab.attribute(css("[data-year='{year}'] .{kind}"), "style") else panic("no bar")
  style.replace("height:", "").replace("%", "").replace(";", "").trim().to_float()
    else panic("no height")
}

test "the bars show sales against the whole valley's demand, with and without the plan" {
  tab = open_tab("/")
  tab.click(spot("Alderby – Millbeck"))

  // Each person takes 6.04075 units, and each of the eight towns' totals is rounded down.
  expect tab.texts(css(".readout")) == ["Year 1: 32,619 of 196,925 units, $1.4M profit"]
  wanted = bar_height(tab, 1, "wanted")
  expect (bar_height(tab, 1, "forecast") - wanted * 2400.0 / 32600.0).abs() < 0.1
  expect (bar_height(tab, 1, "gained") - wanted * 5400.0 / 32600.0).abs() < 0.1
}

test "looking ahead changes the map, but not the company" {
  tab = open_after(years(2))
  expect tab.count(css(".bars .sold")) == 2
  tab.type("Look ahead to year", "22")
  expect tab.texts(css(".network .tag.full")) == ["8.0"]
  expect standing(tab)[0] == "3 of 30"
  tab.click("Back to now")
  expect tab.texts(css(".network .tag")) == ["2.8"]
}

test "a plan is compared with the same year without it" {
  tab = open_tab("/")
  tab.type("Look ahead to year", "22")
  tab.click(spot("Heron Dam – Alderby"))
  tab.click("Steel masts")
  expect tab.texts(css(".network .tag text")) == ["8.2", "was 8.0"]
}

test "running a year brings the map back to the present" {
  tab = open_tab("/")
  tab.type("Look ahead to year", "7")
  expect tab.texts(css(".banner span")) == ["Drought", "Looking at year 7"]
  tab.click("Run the year")
  expect tab.count(css(".banner")) == 0 and tab.value("Look ahead to year") == "2"
  tab.click("Undo")
  expect tab.value("Look ahead to year") == "1"
}

test "sales that a plan would lose are drawn as lost" {
  tab = open_tab("/")
  before = bar_height(tab, 1, "forecast")
  tab.click(spot("Heron Dam"))
  tab.click("Remove a dam turbine")
  expect tab.texts(css(".orders span")) == ["Scrap 1 dam turbine, Heron Dam"]
  expect bar_height(tab, 1, "lost") == before and bar_height(tab, 1, "forecast") == 0.0
}

// Presses a year's bar, this far across it from 0 to 1, and returns the year that's then shown.
fn press_bar(tab: BrowserTab, year: Int, across: F64) -> Text {
  bar = tab.bounding_box(css("[data-year='{year}'] .bars"))
  chart = tab.bounding_box(css(".chart"))
  tab.point_at(css(".chart"), bar.x - chart.x + across * bar.width, chart.height / 2.0)
  tab.pointer_down()
  tab.pointer_up()
  tab.value("Look ahead to year")
}

test "late in the game, pressing the side of the last year's bar shows that year" {
  set_time_limit(120s)
  expect press_bar(open_after(years(25)), 30, 0.1) == "30"
}

test "either side of a bar shows its own year, at any width and with any years left" {
  set_time_limit(120s)
  first = each(1, 26)
  tab = open_after(years(first - 1))
  for width in [390, 1440] {
    tab.resize(width, 1600)
    for year in [first, (first + 30) / 2, 30] {
      for across in [0.1, 0.9] { expect press_bar(tab, year, across) == "{year}" }
    }
  }
}

test "storms are marked, and no label overlaps another or leaves the panel" {
  set_time_limit(120s)
  tab = open_tab("/")
  expect [9, 13, 20, 29].all(year => tab.count(css("[data-year='{year}'] .storm")) == 1)

  // The second is the narrowest timeline that has words on it.
  for (width, height) in [(1920, 1080), (1200, 600), (960, 700), (390, 800), (320, 600)] {
    tab.resize(width, height)
    (panel, labels) = (tab.bounding_box(css(".timeline")), tab.bounding_boxes(css(".event")))
    expect labels.size == 11
    for i, label in labels {
      expect not labels[..i].any(other => other.overlaps(label))
      expect label.x + label.width <= panel.x + panel.width
    }
  }
}
