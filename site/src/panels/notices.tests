import test_tabs { BrowserTab, css, open_blank_tab }
import ../player { open_after, standing }
import ../rules/company { Move }

with test_tabs

const unreadable = "Your saved game couldn’t be read, so a new game has begun."

const one_in_year_2 =
  "1 purchase in your saved game, in year 2, was left out because the rules refuse it."

const too_dear = Move.build([:plant(:far_falls, 1)])

fn notices_in(tab: BrowserTab) -> List<Text> { tab.texts(css(".notice p")) }

fn open_with_save(text: Str) -> BrowserTab {
  tab = open_blank_tab()
  tab.store(:local, "game", text)
  tab.visit("/")
  tab
}

test "a save that can't be read gets a notice, which stays dismissed" {
  tab = open_with_save("[nonsense")
  expect standing(tab)[..2] == ["1 of 30", "$8.0M"]
  expect notices_in(tab) == [unreadable]
  tab.click("Dismiss")
  expect notices_in(tab).is_empty()
  tab.click("Run the year")
  expect notices_in(tab).is_empty()
}

test "a saved purchase that's refused gets a notice, until there's a new game" {
  tab = open_after([:run_year, too_dear, :run_year])
  expect standing(tab)[..2] == ["3 of 30", "$8.7M"]
  expect notices_in(tab) == [one_in_year_2]
  tab.click("New game")
  tab.click("Start over")
  expect notices_in(tab).is_empty()
}
