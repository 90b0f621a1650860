// What a storm does to the works: which line falls, for how long, and what it costs to repair.
import ../power/flow { Flow }
import ./calendar { Period, Year }
import ./catalog { Wire }
import ./day { Day, flow_without, lacks_only }
import ./valley { Route }
import ./works { Works }

// Lines whose loss is within this many watts of the worst are tied.
const tie = 10_000

// A line that a storm has felled, and how each day goes until it's back.
pub type Outage {
  pub readonly route: Route,
  pub readonly days: Size,
  pub readonly repair: Size,
  pub readonly flows: Day,
}
  claim @days == 30 or @days == 60
  // A fallen line carries nothing.
  claim every period: Period { @flows.during(period).carried[Int(@route)] == 0 }

// `ordinary` is the year's ordinary day on these works.
pub fn outage_in(year: Year, works: Works, ordinary: Day) -> Outage? {
  claim is_storm_of(result, ordinary, works, year)

  if not calendar.has_storm(year) { return none }
  route = try line_to_fall(works, ordinary.evening)
  wire = works.wire(route) else panic("only a line can fall")
  Outage {
    route,
    days: catalog.days_down(wire),
    repair: repair_price(route, wire),
    flows: ordinary.without(route),
  }
}

fn repair_price(route: Route, wire: Wire) -> Size { works.line_price(route, wire) / 10 }

// How many fewer watts would reach towns without a line. It's negative if more would.
pub fn loss_without(flow: Flow, route: Route) -> Int {
  flow.delivered.sum() - flow_without(flow, route).delivered.sum()
}

type Risk { route: Route, loss: Int }

// `evening` is the year's ordinary evening on these works.
fn line_to_fall(works: Works, evening: Flow) -> Route? {
  claim if result is some(route) {
    is_worst(works, evening, route)
  } else {
    every route: Route { not is_exposed(works, route) }
  }

  exposed = Route.all.filter(route => works.can_lose(route))
  risks = exposed.map(route => Risk { route, loss: loss_without(evening, route) })
  prove every route: Route { exposed.has(route) == is_exposed(works, route) }
  prove every risk in risks {
    is_exposed(works, risk.route) and risk.loss == loss_without(evening, risk.route)
  }

  prove every route: Route {
    if is_exposed(works, route) {
      any risk in risks { risk.route == route }
    }
  }

  // A line isn't among the worst if another would be over 10 kW worse to lose.
  prove every risk in risks {
    every worse in risks {
      if worse.loss > risk.loss + 10_000 { not is_among_worst(works, evening, risk.route) }
    }
  }

  chosen = try worst_of(risks)
  prove every risk in risks {
    if is_among_worst(works, evening, risk.route) { comes_first(chosen.route, risk.route) }
  }

  chosen.route
}

fn worst_of(risks: [Risk]) -> Risk? {
  claim (result is none) == risks.is_empty()
  claim if result is some(chosen) {
    risks.has(chosen)
      and (every other in risks {
        other.loss <= chosen.loss + 10_000
          and (comes_first(chosen.route, other.route)
            or (any worse in risks { worse.loss > other.loss + 10_000 }))
      })
  }

  worst = try risks.max_by(risk => risk.loss)
  tied = risks.filter(risk => risk.loss >= worst.loss - tie)
  tied.min_by(risk => (-risk.route.km, risk.route.title()))
}

// The rest is for claims, and is kept apart from the code that it checks.

// The outage is what this year's storm does to these works, whose ordinary day is `ordinary`.
pub spec fn is_storm_of(outage: Outage?, ordinary: Day, works: Works, year: Year) -> Bool {
  is_storm_year = year is 9 | 13 | 20 | 29
  down =
    outage else return not is_storm_year or (every route: Route { not is_exposed(works, route) })

  is_storm_year
    and is_worst(works, ordinary.evening, down.route)
    and is_outage_of(down, ordinary, works)
}

// On the storm's days, the grid is the ordinary one without the fallen line.
spec fn is_outage_of(down: Outage, ordinary: Day, works: Works) -> Bool {
  wire = works.wire(down.route) else return false
  down.days == (if wire == :timber { 60 } else { 30 })
    and 10 * down.repair == wire.price_per_km * down.route.km
    and (every period: Period {
      lacks_only(down.flows.during(period).grid, ordinary.during(period).grid, down.route)
    })
}

spec fn is_exposed(works: Works, route: Route) -> Bool {
  works.wire(route) is some(:timber | :steel)
}

// No other line that could fall would be over 10 kW worse to lose.
spec fn is_among_worst(works: Works, evening: Flow, route: Route) -> Bool {
  is_exposed(works, route)
    and (every other: Route {
      if is_exposed(works, other) {
        loss_without(evening, other) <= loss_without(evening, route) + 10_000
      }
    })
}

// Of the lines that are worst to lose, it's the longest, and then the first by name.
spec fn is_worst(works: Works, evening: Flow, route: Route) -> Bool {
  is_among_worst(works, evening, route)
    and (every other: Route {
      if is_among_worst(works, evening, other) { comes_first(route, other) }
    })
}

spec fn comes_first(route: Route, other: Route) -> Bool {
  route.km > other.km or (route.km == other.km and route.title() <= other.title())
}
