// Which line a storm fells, and what it costs to repair.
import ../power/flow { Flow }
import ./catalog { Wire }
import ./day { flow_without }
import ./valley { Route }
import ./works { Works }

// Lines whose loss is within this many watts of the worst are tied.
const tie = 10_000

// How many fewer watts would reach towns without a line. It's negative if more would.
pub fn loss_without(flow: Flow, route: Route) -> Int {
  flow.delivered.sum() - flow_without(flow, route).delivered.sum()
}

pub spec fn is_exposed(works: Works, route: Route) -> Bool {
  works.wire(route) is some(:timber | :steel)
}

// No other line that could fall would be over 10 kW worse to lose.
pub spec fn is_among_worst(works: Works, evening: Flow, route: Route) -> Bool {
  is_exposed(works, route)
    and (every other: Route {
      if is_exposed(works, other) {
        loss_without(evening, other) <= loss_without(evening, route) + 10_000
      }
    })
}

// Of the lines that are worst to lose, it's the longest, and then the first by name.
pub spec fn is_worst(works: Works, evening: Flow, route: Route) -> Bool {
  is_among_worst(works, evening, route)
    and (every other: Route {
      if is_among_worst(works, evening, other) { comes_first(route, other) }
    })
}

spec fn comes_first(route: Route, other: Route) -> Bool {
  route.km > other.km or (route.km == other.km and route.title() <= other.title())
}

type Risk { route: Route, loss: Int }

// `evening` is the year's ordinary evening on these works.
pub fn line_to_fall(works: Works, evening: Flow) -> Route? {
  claim if result is some(route) {
    is_worst(works, evening, route)
  } else {
    every route: Route { not is_exposed(works, route) }
  }

  exposed = Route.all.filter(route => works.can_lose(route))
  risks = exposed.map(route => Risk { route, loss: loss_without(evening, route) })
  prove every route: Route { exposed.has(route) == is_exposed(works, route) }
  prove every risk in risks {
    is_exposed(works, risk.route) and risk.loss == loss_without(evening, risk.route)
  }

  prove every route: Route {
    if is_exposed(works, route) {
      any risk in risks { risk.route == route }
    }
  }

  // A line isn't among the worst if another would be over 10 kW worse to lose.
  prove every risk in risks {
    every worse in risks {
      if worse.loss > risk.loss + 10_000 { not is_among_worst(works, evening, risk.route) }
    }
  }

  chosen = try worst_of(risks)
  prove every risk in risks {
    if is_among_worst(works, evening, risk.route) { comes_first(chosen.route, risk.route) }
  }

  chosen.route
}

fn worst_of(risks: [Risk]) -> Risk? {
  claim (result is none) == risks.is_empty()
  claim if result is some(chosen) {
    risks.has(chosen)
      and (every other in risks {
        other.loss <= chosen.loss + 10_000
          and (comes_first(chosen.route, other.route)
            or (any worse in risks { worse.loss > other.loss + 10_000 }))
      })
  }

  worst = try risks.max_by(risk => risk.loss)
  tied = risks.filter(risk => risk.loss >= worst.loss - tie)
  tied.min_by(risk => (-risk.route.km, risk.route.title()))
}

pub fn repair_price(route: Route, wire: Wire) -> Size { works.line_price(route, wire) / 10 }
