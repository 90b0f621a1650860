// Steps and readings that the page tests share.
import json
import test_tabs { BrowserTab, css, open_blank_tab }
import ./rules/company { Move }
import ./rules/samples { timber }
import ./save { Saved }

pub fn open_with_save(text: Str) -> BrowserTab {
  tab = open_blank_tab()
  tab.store(:local, "game", text)
  tab.visit("/")
  tab
}

pub fn open_after(moves: List<Move>) -> BrowserTab { open_with_save(json.encode(Saved { moves })) }

// Alderby and Kingsmead want 9.4 MW in the evening, through the dam's one 8 MW line.
pub fn open_overloaded() -> BrowserTab { open_after([:build([timber(:alderby_kingsmead)])]) }

// Another tab saves these moves while this one is frozen, so it isn't told.
pub fn save_unheard(tab: BrowserTab, moves: List<Move>) {
  tab.store(:local, "game", json.encode(Saved { moves }), is_heard: false)
}

// The year, the cash, the profit and the people with light.
pub fn standing(tab: BrowserTab) -> List<Text> { tab.texts(css(".standing dd")) }

// Every cell of the table that's open in the books, row by row.
pub fn cells(tab: BrowserTab) -> List<Text> { tab.texts(css(".books tbody td")) }

// A place or a route on the map.
pub fn spot(title: Str) -> Text { css(".hotspot[aria-label='{title}']") }
