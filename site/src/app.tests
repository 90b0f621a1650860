import test_tabs { css, open_blank_tab, open_tab }
import ./player { open_after, spot, standing }
import ./rules/samples { years }

with test_tabs

test "a first year goes as README.md shows" {
  tab = open_tab("/")
  tab.click(spot("Alderby – Kingsmead"))
  expect tab.texts(css(".plan .figures"))[..3]
    == ["$309k → $2.9M", "2,400 → 8,000", "$54.8M → $104.7M"]
  tab.click("Build for $1.4M")
  tab.click("Run the year")
  expect standing(tab) == ["2 of 30", "$9.5M", "$3.0M", "7,843"]
}

test "the valley is lit for the chosen time of day" {
  tab = open_tab("/")
  expect tab.count(css(".time-evening .scenery")) == 1
  tab.click("Night")
  expect tab.count(css(".time-night .scenery")) == 1
}

test "a year brings in its profit and grows the village, and Undo takes it back" {
  tab = open_tab("/")
  expect standing(tab) == ["1 of 30", "$8.0M", "$309k", "2,400"]
  expect tab.is_disabled("Undo")

  // 2,520 people at 1,020 W take 15,527 units, for $1,086,890 less $62,109 and $648,000.
  tab.click("Run the year")
  expect standing(tab) == ["2 of 30", "$8.3M", "$377k", "2,520"]
  tab.click("Undo")
  expect standing(tab) == ["1 of 30", "$8.0M", "$309k", "2,400"]
}

test "the page fits a phone, where a finger can plan a line" {
  set_time_limit(120s)
  tab = open_blank_tab()
  tab.resize(390, 800)
  tab.add_touch_screen()
  tab.visit("/")
  tab.tap(spot("Alderby – Millbeck"))
  expect tab.is_visible("Build for $1.8M")
  expect not tab.overflows_horizontally(css("html"))
}

test "dragging the map from a route's button doesn't plan a line" {
  set_time_limit(120s)
  tab = open_blank_tab()
  tab.resize(390, 800)
  tab.visit("/")
  before = tab.bounding_box(spot("Alderby")).x
  tab.drag(spot("Alderby – Millbeck"), spot("Heron Dam"))
  expect tab.bounding_box(spot("Alderby")).x < before
  expect tab.count(css(".plan")) == 0
}

test "the keys work, but don't run a year past an open plan or behind a dialog" {
  tab = open_tab("/")
  tab.press("r")
  tab.press("3")
  expect standing(tab)[0] == "2 of 30" and tab.count(css(".map.time-night")) == 1

  tab.click(spot("Alderby – Millbeck"))
  tab.press("r")
  tab.press("escape")
  expect tab.count(css(".inspector")) == 0 and tab.count(css(".plan")) == 1
  tab.press("ctrl+z")
  expect tab.count(css(".plan")) == 0
  tab.click("How it works")
  tab.press("r")
  expect standing(tab)[0] == "2 of 30"
}

test "nothing is tucked away in a tooltip, which only a mouse could open" {
  tab = open_after(years(each(29, 30)))
  for target in [spot("Alderby"), spot("Heron Dam – Alderby"), "Steel masts", "How it works"] {
    if tab.count(target) > 0 { tab.press_in(target, "enter") }
    expect tab.count(css("[title], svg title")) == 0
  }
}

test "holding the keys for Undo takes back one year, and not the whole game" {
  tab = open_after(years(20))
  tab.key_down("ctrl")
  tab.key_down("z")
  for _ in 0..25 { tab.key_repeat("z") }
  expect standing(tab)[0] == "20 of 30"
}

test "holding any shortcut does just what one press of it does" {
  keys = commands.all()[each(0..commands.all().size)].keys.replace("mod", "ctrl")
  chord = keys.split('+').list()
  tab = open_after(years(20))
  for key in chord { tab.key_down(key) }
  after_one_press = tab.screen()
  tab.key_repeat(chord[chord.size - 1])
  expect tab.screen() == after_one_press
}

test "random play never breaks the page" {
  set_time_limit(240s)
  open_after(years(27)).run_random_steps(60)
}
