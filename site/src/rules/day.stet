// One day on the company's works. This turns the valley into a grid for each time of day, and has
// power/ work out its flows.
import ../power/dispatch { dispatch }
import ../power/flow { Flow }
import ../power/grid { Grid, Junction, Line, megawatt }
import ./calendar { Period, Year }
import ./catalog { Wire }
import ./census { Census }
import ./valley { Place, Route }
import ./works { Works }

// A flow has a junction for each Place and a line for each Route, in their order.
pub type Day { pub readonly day: Flow, pub readonly evening: Flow, pub readonly night: Flow }
  claim @day.grid.junctions.size == Place.all.size
  claim @evening.grid.junctions.size == Place.all.size
  claim @night.grid.junctions.size == Place.all.size
  claim @day.grid.lines.size == Route.all.size
  claim @evening.grid.lines.size == Route.all.size
  claim @night.grid.lines.size == Route.all.size

pub fn Day.new(works: Works, census: Census, year: Year) -> Day {
  Day {
    day: flow_for(works, census, year, :day),
    evening: flow_for(works, census, year, :evening),
    night: flow_for(works, census, year, :night),
  }
}

pub fn Day.during(self, period: Period) -> read Flow {
  match period {
    :day => @day
    :evening => @evening
    :night => @night
  }
}

// Adds up some watts over the day's hours.
pub fn Day.watt_hours(self, watts: fn(Flow) -> Int) -> Int {
  Period.all.sum(period => period.hours * watts(@during(period)))
}

// How the same day would go if a route had no line.
pub fn Day.without(self, route: Route) -> Day {
  Day {
    day: flow_without(@day, route),
    evening: flow_without(@evening, route),
    night: flow_without(@night, route),
  }
}

// How the same moment would go if a route had no line.
pub fn flow_without(flow: Flow, route: Route) -> Flow {
  claim lacks_only(result.grid, flow.grid, route)

  var lines = copy flow.grid.lines
  lines[Int(route)].limit = 0
  dispatch(Grid { junctions: flow.grid.junctions, lines })
}

fn flow_for(works: Works, census: Census, year: Year, period: Period) -> Flow {
  claim is_grid_of(result.grid, works, census, year, period)
  claim is_within_ratings(result, works)

  dispatch(grid_for(works, census, year, period))
}

fn grid_for(works: Works, census: Census, year: Year, period: Period) -> Grid {
  claim is_grid_of(result, works, census, year, period)

  junctions = Place.all.map(place => {
    demand = calendar.demand(place, census.get(place) else 0, year, period)
    plant = place.plant else return Junction { demand }
    capacity = works.units(place) * calendar.output(plant, year, period)
    Junction { capacity, cost: calendar.fuel_price(plant, year), demand }
  })

  lines = Route.all.map(route => {
    wire = works.wire(route)
    limit = (wire?.megawatts else 0) * megawatt
    ohms = wire.map(kind => route.ohms(kind)) else F64.infinity()
    Line { from: Int(route.from), to: Int(route.to), limit, ohms }
  })

  Grid { junctions, lines }
}

// The rest is for claims, and is kept apart from the code that it checks.

// The grid has just these works' lines and generators, and these people, at this time of this year.
pub spec fn is_grid_of(
  grid: Grid,
  works: Works,
  census: Census,
  year: Year,
  period: Period,
) -> Bool {
  grid.junctions.size == Place.all.size
    and grid.lines.size == Route.all.size
    and (every route: Route { is_line_of(grid.lines[Int(route)], route, works.wire(route)) })
    and (every place: Place {
      here = grid.junctions[Int(place)]
      here.demand == calendar.demand(place, census.get(place) else 0, year, period)
        and if place.plant is some(plant) {
          here.capacity == works.units(place) * calendar.output(plant, year, period)
            and here.cost == calendar.fuel_price(plant, year)
        } else {
          here.capacity == 0
        }
    })
}

pub spec fn is_line_of(line: Line, route: Route, wire: Wire?) -> Bool {
  line.from == Int(route.from)
    and line.to == Int(route.to)
    and if wire is some(kind) {
      line.limit == kind.megawatts * 1_000_000 and identical(line.ohms, route.ohms(kind))
    } else {
      line.limit == 0
    }
}

// No route carries more than its wire is rated for, and no place makes more than its generators
// are.
pub spec fn is_within_ratings(flow: Flow, works: Works) -> Bool {
  (every route: Route {
    flow.carried[Int(route)].abs() <= (works.wire(route)?.megawatts else 0) * 1_000_000
  })
    and (every place: Place {
      flow.generated[Int(place)] <= works.units(place) * (place.plant?.megawatts else 0) * 1_000_000
    })
}

// `after` is `before` with no line on this route.
pub spec fn lacks_only(after: Grid, before: Grid, route: Route) -> Bool {
  identical(after.junctions, before.junctions)
    and after.lines.size == before.lines.size
    and (every i, line in after.lines {
      was = before.lines[i]
      if i == Int(route) {
        line.limit == 0 and line.from == was.from and line.to == was.to
      } else {
        identical(line, was)
      }
    })
}
