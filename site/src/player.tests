// Steps and readings that the page tests share.
import json
import test_tabs { BrowserTab, css, open_blank_tab }
import ./game { Saved }
import ./rules/company { Move }

pub fn open_after(moves: List<Move>) -> BrowserTab {
  tab = open_blank_tab()
  tab.store(:local, "game", json.encode(Saved { moves }))
  tab.visit("/")
  tab
}

pub fn years(count: Size) -> List<Move> { List.filled(count, Move.run_year) }

// The year, the cash, the profit and the people with light.
pub fn standing(tab: BrowserTab) -> List<Text> { tab.texts(css(".standing dd")) }
