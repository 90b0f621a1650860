// Orders, games and readings that any test may use. None of them needs a page.
import ../power/flow { Flow }
import ./account { Account }
import ./company { Move }
import ./readings
import ./report { Report }
import ./valley { Place, Route }
import ./works { Order }

pub fn timber(route: Route) -> Order { :line(route, some(:timber)) }
pub fn steel(route: Route) -> Order { :line(route, some(:steel)) }
pub fn pylons(route: Route) -> Order { :line(route, some(:pylons)) }

pub fn years(count: Size) -> List<Move> { List.filled(count, Move.run_year) }

// Eight years with no purchase, and then these orders, in the year of the first storm.
pub fn in_first_storm(orders: List<Order>) -> List<Move> { years(8) + [Move.build(orders)] }

// A second path from the dam to Alderby.
pub const loop_by_high_fold: List<Order> = [timber(:heron_fold), timber(:fold_alderby)]

pub fn winning_orders(year: Int) -> List<Order> {
  match year {
    1 => [
      timber(:alderby_kingsmead), timber(:heron_fold), timber(:fold_millbeck),
      timber(:millbeck_crossways), timber(:crossways_saltmouth),
    ]
    4 => [:plant(:heron_dam, 2), timber(:heron_thornby)]
    5 => [timber(:millbeck_kingsmead), timber(:thornby_kingsmead)]
    7 => [timber(:gale_slatewell), :plant(:gale_moor, 1), timber(:slatewell_crossways)]
    8 => [
      :line(:millbeck_kingsmead, none), steel(:saltmouth_gull), :plant(:gull_point, 1),
      timber(:kingsmead_barley),
    ]
    11 => [
      steel(:heron_alderby), timber(:millbeck_kingsmead), :plant(:gull_point, 2),
      timber(:slatewell_blackseam), timber(:blackseam_gull), timber(:alderby_millbeck),
      timber(:thornby_sunny), :plant(:sunny_bank, 1),
    ]
    14 => [
      steel(:slatewell_falls), :plant(:far_falls, 1), timber(:falls_blackseam),
      timber(:crossways_blackseam),
    ]
    18 => [
      :plant(:heron_dam, 3), steel(:crossways_saltmouth), :plant(:sunny_bank, 2),
      steel(:kingsmead_sunny), timber(:alderby_thornby), timber(:kingsmead_crossways),
    ]
    24 => [
      :line(:alderby_kingsmead, none), pylons(:saltmouth_gull),
      :plant(:gull_point, 3), steel(:blackseam_gull), :line(:falls_blackseam, none),
      steel(:crossways_blackseam), steel(:kingsmead_crossways), timber(:fold_alderby),
      :plant(:blackseam, 2), timber(:millbeck_slatewell), timber(:barley_saltmouth),
    ]
    25 => valley.towns.map(town => Order.plant(town, 3))
    else => []
  }
}

// The winning game, up to and including its purchases in this year.
pub fn winning_game(last: Int) -> List<Move> {
  var moves: List<Move> = [:build(winning_orders(1))]
  for year in 2..=last { moves.extend([:run_year, :build(winning_orders(year))]) }

  moves
}

pub fn account_of(report: Report, town: Place) -> Account {
  report.account(town) else panic("no such town")
}

pub fn kilowatts(watts: Int) -> Int { (watts + 500) / 1000 }

pub fn kilowatts_to(flow: Flow, towns: [Place]) -> List<Int> {
  towns.map(town => kilowatts(readings.delivered(flow, town)))
}
