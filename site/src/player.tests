// Steps and readings that the page tests share.
import json
import test_tabs { BrowserTab, css, open_blank_tab }
import ./game { Saved }
import ./rules/company { Move }
import ./rules/valley { Route }
import ./rules/works { Order }

pub fn open_after(moves: List<Move>) -> BrowserTab {
  tab = open_blank_tab()
  tab.store(:local, "game", json.encode(Saved { moves }))
  tab.visit("/")
  tab
}

// Another tab saves these moves while this one is frozen, so it isn't told.
pub fn save_unheard(tab: BrowserTab, moves: List<Move>) {
  tab.store(:local, "game", json.encode(Saved { moves }), is_heard: false)
}

pub fn years(count: Size) -> List<Move> { List.filled(count, Move.run_year) }

// The year, the cash, the profit and the people with light.
pub fn standing(tab: BrowserTab) -> List<Text> { tab.texts(css(".standing dd")) }

pub fn timber(route: Route) -> Order { :line(route, some(:timber)) }

// Alderby and Kingsmead want 9.4 MW in the evening, through the dam's one 8 MW line.
pub fn open_overloaded() -> BrowserTab { open_after([:build([timber(:alderby_kingsmead)])]) }

// A place or a route on the map.
pub fn spot(title: Str) -> Text { css(".hotspot[aria-label='{title}']") }

// Eight years with no purchase, and then these orders, in the year of the first storm.
pub fn in_first_storm(orders: List<Order>) -> List<Move> { years(8) + [Move.build(orders)] }

// A second path from the dam to Alderby.
pub const loop_by_high_fold: List<Order> = [timber(:heron_fold), timber(:fold_alderby)]

fn steel(route: Route) -> Order { :line(route, some(:steel)) }

pub fn winning_orders(year: Int) -> List<Order> {
  match year {
    1 => [
      timber(:alderby_kingsmead), timber(:heron_fold), timber(:fold_millbeck),
      timber(:millbeck_crossways), timber(:crossways_saltmouth),
    ]
    4 => [:plant(:heron_dam, 2), timber(:heron_thornby)]
    5 => [timber(:millbeck_kingsmead), timber(:thornby_kingsmead)]
    7 => [timber(:gale_slatewell), :plant(:gale_moor, 1), timber(:slatewell_crossways)]
    8 => [
      :line(:millbeck_kingsmead, none), steel(:saltmouth_gull), :plant(:gull_point, 1),
      timber(:kingsmead_barley),
    ]
    11 => [
      steel(:heron_alderby), timber(:millbeck_kingsmead), :plant(:gull_point, 2),
      timber(:slatewell_blackseam), timber(:blackseam_gull), timber(:alderby_millbeck),
      timber(:thornby_sunny), :plant(:sunny_bank, 1),
    ]
    14 => [
      steel(:slatewell_falls), :plant(:far_falls, 1), timber(:falls_blackseam),
      timber(:crossways_blackseam),
    ]
    18 => [
      :plant(:heron_dam, 3), steel(:crossways_saltmouth), :plant(:sunny_bank, 2),
      steel(:kingsmead_sunny), timber(:alderby_thornby), timber(:kingsmead_crossways),
    ]
    24 => [
      :line(:alderby_kingsmead, none), :line(:saltmouth_gull, some(:pylons)),
      :plant(:gull_point, 3), steel(:blackseam_gull), :line(:falls_blackseam, none),
      steel(:crossways_blackseam), steel(:kingsmead_crossways), timber(:fold_alderby),
      :plant(:blackseam, 2), timber(:millbeck_slatewell), timber(:barley_saltmouth),
    ]
    25 => valley.towns.map(town => Order.plant(town, 3))
    else => []
  }
}

// The winning game, up to and including its purchases in this year.
pub fn winning_game(last: Int) -> List<Move> {
  var moves: List<Move> = [:build(winning_orders(1))]
  for year in 2..=last { moves.extend([:run_year, :build(winning_orders(year))]) }

  moves
}
