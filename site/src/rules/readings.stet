// Reads a flow by the valley's names, and says where it's held back. Power is in watts.
import ../power/circuit
import ../power/flow { Flow }
import ./valley { Place, Route }

// Anything under a kilowatt is only rounding.
pub const negligible = 1000

// This is positive from the route's `from` to its `to`.
pub fn carried(flow: Flow, route: Route) -> Int { flow.carried[Int(route)] }
pub fn limit(flow: Flow, route: Route) -> Int { flow.grid.lines[Int(route)].limit }
pub fn generated(flow: Flow, place: Place) -> Int { flow.generated[Int(place)] }
pub fn capacity(flow: Flow, place: Place) -> Int { flow.grid.junctions[Int(place)].capacity }
pub fn cost(flow: Flow, place: Place) -> Int { flow.grid.junctions[Int(place)].cost }
pub fn delivered(flow: Flow, place: Place) -> Int { flow.delivered[Int(place)] }
pub fn demand(flow: Flow, place: Place) -> Int { flow.grid.junctions[Int(place)].demand }

// What a line brings to one of its ends, which is negative if it takes power away.
pub fn arriving(flow: Flow, route: Route, end: Place) -> Int {
  if route.to == end { carried(flow, route) } else { -carried(flow, route) }
}

// How near a line is to its limit, from 0 to 1.
pub fn load(flow: Flow, route: Route) -> F64 {
  fraction(carried(flow, route).abs(), limit(flow, route))
}

// How much of its demand a town gets, from 0 to 1.
pub fn supply(flow: Flow, town: Place) -> F64 {
  fraction(delivered(flow, town), demand(flow, town))
}

fn fraction(part: Int, whole: Int) -> F64 {
  if whole == 0 { 0.0 } else { F64(part) / F64(whole) }
}

pub fn is_full(flow: Flow, route: Route) -> Bool {
  limit(flow, route) > 0 and carried(flow, route).abs() > limit(flow, route) - negligible
}

pub fn is_short(flow: Flow, town: Place) -> Bool { delivered(flow, town) < demand(flow, town) }
pub fn is_running(flow: Flow, place: Place) -> Bool { generated(flow, place) >= negligible }

// What a generator leaves unused while, on the same network, a dearer one runs or a town goes
// short.
pub fn stranded(flow: Flow, place: Place) -> Int {
  spare = capacity(flow, place) - generated(flow, place)
  if spare < negligible { return 0 }

  is_needed = network_of(flow, place).any(other => {
    is_short(flow, other) or (is_running(flow, other) and cost(flow, other) > cost(flow, place))
  })

  if is_needed { spare } else { 0 }
}

// The places that lines connect to this one, and the place itself.
pub fn network_of(flow: Flow, place: Place) -> List<Place> {
  islands = circuit.find_islands(flow.grid)
  Place.all.filter(other => islands[Int(other)] == islands[Int(place)])
}
