// Reads a flow by the valley's names, and says where it's held back. Power is in watts.
import ../power/circuit
import ../power/flow { Flow }
import ./valley { Place, Route }

// Anything under a kilowatt is only rounding.
pub const negligible = 1000

// This is positive from the route's `from` to its `to`.
pub fn carried(flow: Flow, route: Route) -> Int { flow.carried[Int(route)] }
pub fn limit(flow: Flow, route: Route) -> Int { flow.grid.lines[Int(route)].limit }
pub fn generated(flow: Flow, place: Place) -> Int { flow.generated[Int(place)] }
pub fn capacity(flow: Flow, place: Place) -> Int { flow.grid.junctions[Int(place)].capacity }
pub fn cost(flow: Flow, place: Place) -> Int { flow.grid.junctions[Int(place)].cost }
pub fn delivered(flow: Flow, place: Place) -> Int { flow.delivered[Int(place)] }
pub fn demand(flow: Flow, place: Place) -> Int { flow.grid.junctions[Int(place)].demand }

// What a line brings to one of its ends, which is negative if it takes power away.
pub fn arriving(flow: Flow, route: Route, end: Place) -> Int {
  if route.to == end { carried(flow, route) } else { -carried(flow, route) }
}

// How near a line is to its limit, from 0 to 1.
pub fn load(flow: Flow, route: Route) -> F64 {
  fraction(carried(flow, route).abs(), limit(flow, route))
}

// How much of its demand a town gets, from 0 to 1.
pub fn supply(flow: Flow, town: Place) -> F64 {
  fraction(delivered(flow, town), demand(flow, town))
}

fn fraction(part: Int, whole: Int) -> F64 {
  if whole == 0 { 0.0 } else { F64(part) / F64(whole) }
}

// Rounding can leave a full line a few watts under its limit.
pub fn is_full_load(share: F64) -> Bool { share > 0.9999 }

pub fn is_full(flow: Flow, route: Route) -> Bool { is_full_load(load(flow, route)) }

pub fn is_short(flow: Flow, town: Place) -> Bool { delivered(flow, town) < demand(flow, town) }
pub fn is_running(flow: Flow, place: Place) -> Bool { generated(flow, place) >= negligible }

// Whether the generators on a place's network could make more, if the lines would carry it.
pub fn has_spare_power(flow: Flow, place: Place) -> Bool {
  network_of(flow, place).sum(other => capacity(flow, other) - generated(flow, other)) >= negligible
}

// Whether they could make more than all the towns on that network want.
pub fn has_surplus(flow: Flow, place: Place) -> Bool {
  network_of(flow, place).sum(other => capacity(flow, other) - demand(flow, other)) >= negligible
}

// As much of a generator's spare power as its network could use, to make up a shortage or to
// relieve dearer generators.
pub fn stranded(flow: Flow, place: Place) -> Int {
  spare = capacity(flow, place) - generated(flow, place)
  needed = network_of(flow, place).sum(other => {
    dearer = if cost(flow, other) > cost(flow, place) { generated(flow, other) } else { 0 }
    demand(flow, other) - delivered(flow, other) + dearer
  })

  if min(spare, needed) < negligible { 0 } else { min(spare, needed) }
}

// The places that lines connect to this one, and the place itself.
pub fn network_of(flow: Flow, place: Place) -> List<Place> {
  islands = circuit.find_islands(flow.grid)
  Place.all.filter(other => islands[Int(other)] == islands[Int(place)])
}
