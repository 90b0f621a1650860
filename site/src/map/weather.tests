import test_tabs { BrowserTab, css, open_tab }
import ../player { cells, open_after, spot, standing }
import ../rules/samples { in_first_storm, loop_by_high_fold, pylons, timber, years }

with test_tabs

const switch = "Show the storm"

fn tags(tab: BrowserTab) -> List<Text> { tab.texts(css(".network .tag text")) }

test "the switch shows the weather, the broken line and the dark town, at any time of day" {
  tab = open_after(years(8))
  parts = [".map.stormy", ".weather", ".power-line.fallen", ".current", ".house.lit"]
  expect parts.map(part => tab.count(css(part))) == [0, 0, 0, 1, 4]

  (figures, bills) = (standing(tab), cells(tab))
  tab.click(switch)
  for period in ["Day", "Night", "Evening"] {
    tab.click(period)
    expect parts.map(part => tab.count(css(part))) == [1, 1, 1, 0, 0] and tags(tab) == ["down"]
  }

  expect tab.texts(css("[data-place=alderby] .caption")) == ["0.0 of 4.1 MW"]
  expect standing(tab) == figures and cells(tab) == bills
  tab.click(spot("Heron Dam – Alderby"))
  expect tab.is_visible("12 km. The storm has brought it down, so it carries nothing.")
  tab.click(switch)
  expect tags(tab) == ["4.1"] and tab.count(css(".weather")) == 0
}

test "only storm years have the switch, and the line is back in the next" {
  tab = open_tab("/")
  for year in 1..=30 {
    tab.type("Look ahead to year", "{year}")
    if year == 9 { tab.click(switch) }
    expected = if year is 9 | 13 | 20 | 29 { 1 } else { 0 }
    expect [switch, css(".stormy"), css(".power-line.fallen")].all(
      part => tab.count(part) == expected
    )
  }
}

test "running a year turns the switch off, and building doesn't" {
  tab = open_after(years(8))
  tab.click(switch)
  tab.click(spot("Heron Dam – High Fold"))
  tab.click("Build for $2.0M")
  expect tab.is_checked(switch)
  for _ in 0..4 { tab.click("Run the year") }
  expect not tab.is_checked(switch)
}

test "a storm that fells nothing still has its weather" {
  tab = open_after(in_first_storm([pylons(:heron_alderby)]))
  tab.click(switch)
  expect tab.count(css(".weather")) == 1 and tags(tab) == ["4.1"]
}

test "flows, a junction's balance and the tables follow the switch" {
  tab = open_after(in_first_storm(loop_by_high_fold))
  tab.click(switch)
  expect tags(tab) == ["down", "5.3", "1.2"]
  tab.click(spot("Alderby"))
  expect tab.texts(css(".balance dd")) == ["5.3 MW", "5.3", "5.3 MW", "4.1", "1.2"]
  tab.click("Lines")
  expect cells(tab)[..5] == ["Heron Dam – Alderby", "Timber poles", "10.8 Ω", "5.3 MW", "66%"]
  expect cells(tab)[12..17]
    == ["Heron Dam – High Fold", "Timber poles (down)", "18.0 Ω", "0.0 MW", "0%"]

  // The storm of year 20 fills this line, long before an ordinary evening would.
  expect cells(tab)[5] == "20"
  tab.click(switch)
  expect cells(tab)[5] != "20"
}

test "the generators follow the switch" {
  tab = open_after(in_first_storm([:plant(:alderby, 1)]))
  tab.click("Generators")
  expect [cells(tab)[3], cells(tab)[8]] == ["4.1 MW", "0.0 MW"]
  tab.click(switch)
  expect [cells(tab)[3], cells(tab)[8]] == ["0.0 MW", "2.0 MW"]
  expect tab.texts(css(".merit .output")) == ["0.0 of 12.0 MW", "2.0 of 2.0 MW"]
  expect tab.is_visible("Storm evening, year 9")
}

test "a plan's storm is compared with the storm without it" {
  tab = open_after(in_first_storm([timber(:fold_alderby)]))
  tab.click(switch)
  tab.click(spot("Heron Dam – High Fold"))
  expect tags(tab) == ["down", "5.3", "was 0.0", "1.2", "was 0.0"]
  expect tab.count(css("[data-line=heron_fold] .fallen.planned")) == 1
}
