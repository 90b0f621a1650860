// Which line a storm fells, and what it costs to repair.
import ../power/dispatch { dispatch }
import ../power/flow { Flow }
import ../power/grid { Grid }
import ./catalog { Wire }
import ./valley { Route }
import ./works { Works }

// Lines whose loss is within this many watts of the worst are tied.
const tie = 10_000

// `after` is `before` with no line on this route.
pub spec fn lacks_only(after: Grid, before: Grid, route: Route) -> Bool {
  identical(after.junctions, before.junctions)
    and after.lines.size == before.lines.size
    and (every i, line in after.lines {
      was = before.lines[i]
      if i == Int(route) {
        line.limit == 0 and line.from == was.from and line.to == was.to
      } else {
        identical(line, was)
      }
    })
}

// How the same moment would go if a route had no line.
pub fn flow_without(flow: Flow, route: Route) -> Flow {
  claim lacks_only(result.grid, flow.grid, route)

  var lines = copy flow.grid.lines
  lines[Int(route)].limit = 0
  dispatch(Grid { junctions: flow.grid.junctions, lines })
}

// How many fewer watts would reach towns without a line. It's negative if more would.
pub fn loss_without(flow: Flow, route: Route) -> Int {
  claim result == flow.delivered.sum() - flow_without(flow, route).delivered.sum()

  flow.delivered.sum() - flow_without(flow, route).delivered.sum()
}

pub spec fn is_exposed(works: Works, route: Route) -> Bool {
  works.wire(route) is some(:timber | :steel)
}

// No other line that could fall would be over 10 kW worse to lose.
pub spec fn is_among_worst(works: Works, evening: Flow, route: Route) -> Bool {
  is_exposed(works, route)
    and (every other: Route {
      if is_exposed(works, other) {
        loss_without(evening, other) <= loss_without(evening, route) + 10_000
      }
    })
}

// Of the lines that are worst to lose, it's the longest, and then the first by name.
pub spec fn is_worst(works: Works, evening: Flow, route: Route) -> Bool {
  is_among_worst(works, evening, route)
    and (every other: Route {
      if is_among_worst(works, evening, other) {
        other.km < route.km or (other.km == route.km and route.title() <= other.title())
      }
    })
}

const longest_first: List<Route> = Route.all.sorted_by(route => (-route.km, route.title()))

// `evening` is the year's ordinary evening on these works.
pub fn line_to_fall(works: Works, evening: Flow) -> Route? {
  claim if result is some(route) {
    is_worst(works, evening, route)
  } else {
    every route: Route { not is_exposed(works, route) }
  }

  exposed = longest_first.filter(route => works.can_lose(route))
  losses = exposed.map(route => loss_without(evening, route))
  worst = try losses.max()
  exposed[try losses.find_where(loss => loss >= worst - tie)]
}

pub fn repair_price(route: Route, wire: Wire) -> Size { works.line_price(route, wire) / 10 }
