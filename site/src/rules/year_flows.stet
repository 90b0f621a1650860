// A year's flows on its two kinds of day: the ordinary ones, and those while a line is down.
import ../power/flow { Flow }
import ../power/grid { Grid }
import ./calendar { Period, Year }
import ./census { Census, lists_the_towns }
import ./day { Day, is_grid_of, is_within_ratings, lacks_only }
import ./storm { Outage }
import ./valley { Place, Route }
import ./works { Works }

// `outage` is none in a year when no line falls.
pub type YearFlows { pub readonly ordinary: Day, pub readonly outage: Outage? }

pub fn YearFlows.new(works: Works, census: Census, year: Year) -> YearFlows {
  proved require lists_the_towns(census)

  // The year is run on just these works, for these people, with this year's storm.
  claim every period: Period {
    is_grid_of(result.ordinary.during(period).grid, works, census, year, period)
  }

  claim storm.is_storm_of(result.outage, result.ordinary, works, year)

  // Nothing is overloaded, on either kind of day.
  claim every period: Period { is_within_ratings(result.ordinary.during(period), works) }
  claim if result.outage is some(down) {
    every period: Period { is_within_ratings(down.flows.during(period), works) }
  }

  // No power goes to a place that has no bill.
  claim every place: Place { place.is_town() or watt_hours_received(result, place) == 0 }

  ordinary = Day(works, census, year)
  outage = storm.outage_in(year, works, ordinary)
  proof if outage is some(down) {
    storm_keeps_the_rules(down.flows.day, ordinary.day.grid, down.route, works, census, year, :day)
    storm_keeps_the_rules(
      down.flows.evening, ordinary.evening.grid, down.route, works, census, year, :evening,
    )
    storm_keeps_the_rules(
      down.flows.night, ordinary.night.grid, down.route, works, census, year, :night,
    )
  }

  YearFlows { ordinary, outage }
}

// With `in_storm`, this is for the days while a line is down, if the year has any.
pub fn YearFlows.during(self, period: Period, in_storm: Bool) -> read Flow {
  if in_storm and @outage is some(down) {
    down.flows.during(period)
  } else {
    @ordinary.during(period)
  }
}

// Adds up some watts over all the hours of the year, on both kinds of day.
pub fn YearFlows.watt_hours(self, watts: fn(Flow) -> Int) -> Int {
  down = @outage else return @watt_hours_without_storm(watts)
  (365 - down.days) * @ordinary.watt_hours(watts) + down.days * down.flows.watt_hours(watts)
}

// The same, as if every day were an ordinary one.
pub fn YearFlows.watt_hours_without_storm(self, watts: fn(Flow) -> Int) -> Int {
  365 * @ordinary.watt_hours(watts)
}

// The rest is for claims, and is kept apart from the code that it checks.

pub spec fn storm_evening(flows: YearFlows) -> Flow {
  if flows.outage is some(down) { down.flows.evening } else { flows.ordinary.evening }
}

pub spec fn watt_hours_received(flows: YearFlows, town: Place) -> Int {
  down = flows.outage else return 365 * received_daily(flows.ordinary, town)
  (365 - down.days) * received_daily(flows.ordinary, town)
    + down.days * received_daily(down.flows, town)
}

pub spec fn received_daily(flows: Day, town: Place) -> Int {
  at = Int(town)
  10 * flows.day.delivered[at] + 5 * flows.evening.delivered[at] + 9 * flows.night.delivered[at]
}

// Taking a line out of a grid raises no limit, and adds no demand.
proof fn storm_keeps_the_rules(
  flow: Flow,
  ordinary: Grid,
  fallen: Route,
  works: Works,
  census: Census,
  year: Year,
  period: Period,
) {
  require lists_the_towns(census) and is_grid_of(ordinary, works, census, year, period)
  require lacks_only(flow.grid, ordinary, fallen)
  claim is_within_ratings(flow, works)
  claim every place: Place { place.is_town() or flow.delivered[Int(place)] == 0 }
}
