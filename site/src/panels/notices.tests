import random
import test_tabs { BrowserTab, css, open_blank_tab }
import ../player { open_after, standing, years }
import ../rules/company { Move }
import ../rules/model { Model }

with test_tabs

const unreadable = "Your saved game couldn’t be read, so a new game has begun."

const one_in_year_2 =
  "1 purchase in your saved game, in year 2, was left out because the rules refuse it."

const too_dear = Move.build([:plant(:far_falls, 1)])

fn notices_in(tab: BrowserTab) -> List<Text> { tab.texts(css(".notice p")) }

fn open_with_save(text: Str) -> BrowserTab {
  tab = open_blank_tab()
  tab.store(:local, "game", text)
  tab.visit("/")
  tab
}

test "a save that can't be read gets a notice, which stays dismissed" {
  tab = open_with_save("[nonsense")
  expect standing(tab)[..2] == ["1 of 30", "$8.0M"]
  expect notices_in(tab) == [unreadable]
  tab.click("Dismiss")
  expect notices_in(tab).is_empty()
  tab.click("Run the year")
  expect notices_in(tab).is_empty()
}

test "a saved purchase that's refused gets a notice, until there's a new game" {
  tab = open_after([:run_year, too_dear, :run_year])
  expect standing(tab)[..2] == ["3 of 30", "$8.7M"]
  expect notices_in(tab) == [one_in_year_2]
  tab.click("New game")
  tab.click("Start over")
  expect notices_in(tab).is_empty()
}

test "any damaged save gets a notice, however it reaches the page" {
  set_time_limit(240s)
  damaged = each("", "null", `{"moves":["run_year","run_y`, `{"moves":["sell_up"]}`)
  arrival = each("at a reload", "from another tab", "at the next move")
  tab = open_after(years(2))
  tab.store(:local, "game", damaged, is_heard: arrival == "from another tab")
  if arrival == "at a reload" { tab.reload() }
  if arrival == "at the next move" { tab.click("Run the year") }
  expect standing(tab)[0] == "1 of 30"
  expect notices_in(tab) == [unreadable]
}

test "the notice counts just what a plain model refuses, in drawn saves and after each Undo" {
  set_time_limit(240s)
  length = each(3, 8, 15, 30, 45, 70)
  var rng = random.new(length)
  var plain = Model(), moves = List<Move>()

  // Each move has the year in which it was refused, if it was.
  var refusals = List<Int?>()
  for _ in 0..length {
    if rng.chance(0.5) {
      moves.push(:run_year)
      refusals.push(none)
      plain = plain.after_years(1)
    } else {
      orders = [plain.drawn_order(edit rng), plain.drawn_order(edit rng)]
      moves.push(:build(orders))
      refusals.push(if plain.may_buy(orders) { none } else { plain.year() })
      if plain.may_buy(orders) { plain = plain.having(orders) }
    }
  }

  tab = open_after(moves)
  for _ in 0..6 {
    expected: List<Text> = match refusals.filter_map(year => year) {
      [] => []
      [year] => [
        "1 purchase in your saved game, in year {year}, was left out because the rules refuse it.",
      ]
      [year, ..] => [
        "{refusals.count(each => each is not none)} purchases in your saved game, the first in year {year}, were left out because the rules refuse them.",
      ]
    }

    expect notices_in(tab) == expected
    tab.press("ctrl+z")
    _ = refusals.pop()
  }
}
