import json
import random
import test_tabs { BrowserTab, css, open_tab }
import ../player { open_after, open_with_save, save_unheard, spot, standing }
import ../rules/company { Move }
import ../rules/model { Model }
import ../rules/samples { pylons, timber, years }
import ../save { Saved }

with test_tabs

const unreadable = "Your saved game couldn’t be read, so a new game has begun."

const one_in_year_2 =
  "1 purchase in your saved game, in year 2, was left out because the rules refuse it."

const too_dear = Move.build([:plant(:far_falls, 1)])

fn notices_in(tab: BrowserTab) -> List<Text> { tab.texts(css(".notice p")) }

// Players' browsers hold the next two tests' texts, so they're written out in full.
test "a game that an earlier page saved opens as it did" {
  tab = open_with_save(
    `{"moves":[{"build":[{"plant":["kingsmead",1]},{"line":["heron_alderby",null]},{"line":["alderby_kingsmead","timber"]}]},"run_year"]}`
  )
  expect standing(tab) == ["2 of 30", "$5.0M", "−$1.0M", "1,960"]
  expect notices_in(tab).is_empty()
}

test "a save that an earlier page marked as known gets no notice, and a new game replaces it" {
  tab = open_with_save("known to be damaged: [nonsense")
  expect standing(tab)[..2] == ["1 of 30", "$8.0M"] and notices_in(tab).is_empty()
  tab.click("Run the year")
  tab.reload()
  expect standing(tab)[..2] == ["2 of 30", "$8.3M"] and notices_in(tab).is_empty()
}

test "a save that can't be read gets a notice, which stays dismissed" {
  tab = open_with_save("[nonsense")
  expect standing(tab)[..2] == ["1 of 30", "$8.0M"]
  expect notices_in(tab) == [unreadable]
  tab.click("Dismiss")
  expect notices_in(tab).is_empty()
  tab.click("Run the year")
  expect notices_in(tab).is_empty()
}

test "a reload brings back the notice of an unreadable save only until it's dismissed" {
  tab = open_with_save("[nonsense")
  tab.reload()
  expect notices_in(tab) == [unreadable]
  tab.click("Dismiss")
  tab.reload()
  expect notices_in(tab).is_empty()

  // A save that's damaged later gets a notice of its own, even if it's damaged in the same way.
  tab.store(:local, "game", each("[nonsense", `{"moves":["sell_up"]}`))
  tab.reload()
  expect notices_in(tab) == [unreadable]
}

test "a reload doesn't bring back the notice of an unreadable save after starting over" {
  tab = open_with_save(`{"moves":["sell_up"]}`)
  tab.click("New game")
  tab.click("Start over")
  tab.reload()
  expect notices_in(tab).is_empty() and standing(tab)[..2] == ["1 of 30", "$8.0M"]
}

test "a saved purchase that's refused gets a notice, until there's a new game" {
  tab = open_after([:run_year, too_dear, :run_year])
  expect standing(tab)[..2] == ["3 of 30", "$8.7M"]
  expect notices_in(tab) == [one_in_year_2]
  tab.click("New game")
  tab.click("Start over")
  expect notices_in(tab).is_empty()
}

test "any unreadable save gets a notice" {
  damaged = each("", "null", `{"moves":["run_year","run_y`, `{"moves":["sell_up"]}`)
  tab = open_with_save(damaged)
  expect standing(tab)[0] == "1 of 30"
  expect notices_in(tab) == [unreadable]
}

test "a tab that's open when its save is damaged loses nothing, and so has no notice" {
  tab = open_after(years(2))
  tab.store(:local, "game", "[nonsense", is_heard: each(true, false))
  tab.click("Run the year")
  expect notices_in(tab).is_empty()
  tab.reload()
  expect standing(tab)[0] == "4 of 30" and notices_in(tab).is_empty()
}

test "the notice counts just what a plain model refuses, in drawn saves and after each Undo" {
  set_time_limit(240s)
  length = each(3, 8, 15, 30, 45, 70)
  var rng = random.new(length)
  var plain = Model(), moves = List<Move>()

  // Each move has the year in which it was refused, if it was.
  var refusals = List<Int?>()
  for _ in 0..length {
    if rng.chance(0.5) {
      moves.push(:run_year)
      refusals.push(none)
      plain = plain.after_years(1)
    } else {
      orders = [plain.drawn_order(edit rng), plain.drawn_order(edit rng)]
      moves.push(:build(orders))
      refusals.push(if plain.may_buy(orders) { none } else { plain.year() })
      if plain.may_buy(orders) { plain = plain.having(orders) }
    }
  }

  tab = open_after(moves)
  for _ in 0..6 {
    expected: List<Text> = match refusals.filter_map(year => year) {
      [] => []
      [year] => [
        "1 purchase in your saved game, in year {year}, was left out because the rules refuse it.",
      ]
      [year, ..] => [
        "{refusals.count(each => each is not none)} purchases in your saved game, the first in year {year}, were left out because the rules refuse them.",
      ]
    }

    expect notices_in(tab) == expected
    tab.press("ctrl+z")
    _ = refusals.pop()
  }
}

test "a first visit and a sound save get no notice" {
  expect notices_in(open_tab("/")).is_empty()
  expect notices_in(open_after([:build([timber(:alderby_kingsmead)]), :run_year])).is_empty()
}

test "the player can play on past the notice of an unreadable save, which a new game clears" {
  tab = open_with_save("[nonsense")
  tab.click("Run the year")
  expect standing(tab)[0] == "2 of 30" and notices_in(tab) == [unreadable]
  expect notices_in(open_tab("/")).is_empty()
  tab.click("New game")
  tab.click("Start over")
  expect notices_in(tab).is_empty()
}

test "the notice of an unreadable save goes when another tab saves a sound game" {
  tab = open_with_save("[nonsense")
  _ = open_after(years(5))
  expect standing(tab)[0] == "6 of 30" and notices_in(tab).is_empty()
}

test "in drawn play by two tabs, a reload tells of just the damage that the player hasn't settled" {
  set_time_limit(240s)
  var rng = random.new(each(0..10))
  tabs = [open_with_save("[nonsense"), open_tab("/")]

  // Each damage is known by the step that did it. These are the one that's in the save and still to
  // be told of, and the one that each tab's notice is about.
  var unsettled: Int? = 0
  var told: List<Int?> = [some(0), some(0)]
  for step in 1..=16 {
    at = rng.below(2)
    tab = tabs[at]
    match rng.below(12) {
      0 | 1 => {
        tab.store(:local, "game", "[damage {step}", is_heard: rng.chance(0.5))
        unsettled = step
      }
      2 | 3 => {
        if rng.chance(0.5) { tab.click("Run the year") } else { save_unheard(tab, years(step)) }
        unsettled = none
      }
      4 => {
        tab.click("New game")
        tab.click("Start over")
        unsettled = none
      }
      5..=8 => if not notices_in(tab).is_empty() {
        (saved, shown) = (tab.stored(:local, "game"), tabs.map(standing))
        tab.click("Dismiss")
        expect notices_in(tab).is_empty() and tabs.map(standing) == shown
        if json.try_decode<Saved>(saved else "") is not none {
          expect tab.stored(:local, "game") == saved
        }

        if told[at] == unsettled { unsettled = none }
      }
      else => {
        tab.reload()
        expect notices_in(tab) == if unsettled is none { [] } else { [unreadable] }
        told[at] = unsettled
      }
    }
  }
}

test "Dismiss leaves alone a game that another tab has saved since, though this one missed it" {
  tab = open_with_save("[nonsense")
  save_unheard(tab, years(5))
  tab.click("Dismiss")
  tab.reload()
  expect standing(tab)[0] == "6 of 30" and notices_in(tab).is_empty()
}

test "Dismiss drops no tab's plan, nor a game that an open tab can still save" {
  playing = open_after(years(5))
  tabs = [playing, open_with_save("[nonsense")]
  for tab in tabs { tab.press_in(spot("Alderby – Millbeck"), "enter") }
  tabs[1].click("Dismiss")
  expect tabs.all(tab => tab.count(css(".plan")) == 1)
  playing.click("Build for $1.8M")
  playing.reload()
  expect standing(playing)[0] == "6 of 30"
}

test "dismissing an old notice doesn't settle the same damage to a later game" {
  tab = open_with_save("[nonsense")
  tab.click("Run the year")
  tab.store(:local, "game", "[nonsense")
  tab.click("Dismiss")
  tab.reload()
  expect notices_in(tab) == [unreadable]
}

test "refused purchases stay dismissed through moves in any tab, and through Undo" {
  tab = open_after([:run_year, too_dear, :run_year, too_dear])
  tab.click("Run the year")
  tab.click("Dismiss")
  tab.click("Run the year")
  open_tab("/").click("Run the year")
  expect standing(tab)[0] == "6 of 30"
  for _ in 0..6 {
    expect notices_in(tab).is_empty()
    tab.click("Undo")
  }
}

test "a dismissal doesn't hide a later loss" {
  tab = open_after([:run_year, too_dear])
  tab.click("Dismiss")

  // Another tab saves a different purchase, and then the same one again after an Undo.
  for _ in 0..2 {
    _ = open_after([:run_year, :build([:plant(:blackseam, 1)])])
    expect notices_in(tab) == [one_in_year_2]
    tab.click("Dismiss")
    tab.click("Undo")
  }
}

test "a save from before storms gets the notice if it can no longer pay for a purchase" {
  // With no storm, year 9 would have left $13.6M. It now leaves $12.4M.
  tab = open_after(years(9) + [Move.build([pylons(:alderby_kingsmead)])])
  expect notices_in(tab) == [one_in_year_2.replace("year 2", "year 10")]
}
