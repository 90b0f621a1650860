// Steps and readings that the page tests share.
import json
import test_tabs { BrowserTab, css, open_blank_tab }
import ./game { Saved }
import ./rules/company { Move }
import ./rules/valley { Route }
import ./rules/works { Order }

pub fn open_after(moves: List<Move>) -> BrowserTab {
  tab = open_blank_tab()
  tab.store(:local, "game", json.encode(Saved { moves }))
  tab.visit("/")
  tab
}

// Another tab saves these moves while this one is frozen, so it isn't told.
pub fn save_unheard(tab: BrowserTab, moves: List<Move>) {
  tab.store(:local, "game", json.encode(Saved { moves }), is_heard: false)
}

pub fn years(count: Size) -> List<Move> { List.filled(count, Move.run_year) }

// The year, the cash, the profit and the people with light.
pub fn standing(tab: BrowserTab) -> List<Text> { tab.texts(css(".standing dd")) }

pub fn timber(route: Route) -> Order { :line(route, some(:timber)) }

// Alderby and Kingsmead want 9.4 MW in the evening, through the dam's one 8 MW line.
pub fn open_overloaded() -> BrowserTab { open_after([:build([timber(:alderby_kingsmead)])]) }

// A place or a route on the map.
pub fn spot(title: Str) -> Text { css(".hotspot[aria-label='{title}']") }

// Eight years with no purchase, and then these orders, in the year of the first storm.
pub fn in_first_storm(orders: List<Order>) -> List<Move> { years(8) + [Move.build(orders)] }

// A second path from the dam to Alderby.
pub const loop_by_high_fold: List<Order> = [timber(:heron_fold), timber(:fold_alderby)]
