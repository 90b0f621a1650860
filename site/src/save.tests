// Saving, and other tabs. The two notices' tests are in panels/notices.tests.
import test_tabs { css, open_tab }
import ./player { open_after, save_unheard, spot, standing }
import ./rules/samples { years }

with test_tabs

test "the game outlasts a reload, and a save that can't be read starts a new one" {
  tab = open_after(years(3))
  tab.click("Run the year")
  tab.reload()
  expect standing(tab)[0] == "5 of 30"
  tab.store(:local, "game", "[nonsense")
  tab.reload()
  expect standing(tab)[0] == "1 of 30"
  tab.click("Run the year")
  expect standing(tab)[0] == "2 of 30" and tab.stored(:local, "game.unread") == "[nonsense"
}

test "a game goes on while it can't be saved, says so, and is saved whole once it can be" {
  tab = open_after(years(2))
  tab.set_storage_full(true)
  for _ in 0..2 { tab.click("Run the year") }
  expect standing(tab)[0] == "5 of 30" and tab.has_text(css("[role=alert]"), "couldn't be saved")
  tab.set_storage_full(false)
  tab.click("Run the year")
  tab.reload()
  expect standing(tab)[0] == "6 of 30"
}

test "Undo in a tab that missed a move doesn't erase that move" {
  tab = open_after(years(2))
  save_unheard(tab, years(10))
  tab.click("Undo")
  tab.reload()
  expect standing(tab)[0] == "11 of 30"
}

test "a tab that's out of date catches up, and changes nothing that's saved" {
  set_time_limit(240s)
  tab = open_after(years(2))
  clicks: List<Text> = each(
    ["Run the year"],
    ["Undo"],
    [spot("Alderby – Millbeck"), "Build for $1.8M"],
    ["New game", "Start over"],
  )

  // The other tab has gone on, gone back, or made just as many moves of its own.
  theirs: List<Move> = each(years(5), years(1), [:run_year, :build([:plant(:gull_point, 1)])])
  save_unheard(tab, theirs)
  saved = tab.stored(:local, "game")
  for target in clicks { tab.click(target) }
  expect tab.stored(:local, "game") == saved
  expect standing(tab) == standing(open_tab("/")) and tab.count(css(".plan")) == 0
}
