// The lines and generators that the company owns, and the orders that change them.
import json { Json }
import ./catalog { Wire }
import ./valley { Place, Route }

pub const upkeep_percent = 4

pub type Units = Int where 0 <= it <= 5

// An order says how a route or a plant should end up, so giving it twice changes nothing more.
pub type Order = line(route: Route, wire: Wire?) | plant(place: Place, units: Units)

pub Order is Json

pub fn Order.is_possible(self) -> Bool {
  match self {
    :line(_, _) => true
    :plant(place, units) => units <= (place.plant?.most else 0)
  }
}

pub type Works { wires: Map<Route, Wire>, plants: Map<Place, Units> }

// The company starts with one dam, and a line to one village.
pub fn Works.new() -> Works {
  var works = Works { wires: Map(), plants: Map() }
  works.carry_out(:plant(:heron_dam, 1))
  works.carry_out(:line(:heron_alderby, some(:timber)))
  works
}

pub fn Works.wire(self, route: Route) -> Wire? { @wires.get(route) }
pub fn Works.units(self, place: Place) -> Units { @plants.get(place) else 0 }

// Whether the company has a generator or the end of a line there.
pub fn Works.reaches(self, place: Place) -> Bool {
  @units(place) > 0 or @wires.any((route, _) => route.touches(place))
}

fn Works.carry_out(edit self, order: Order) {
  match order {
    :line(route, some(wire)) => @wires[route] = wire
    :line(route, none) => _ = @wires.swap_remove(route)
    :plant(place, units) => @plants[place] = units
  }
}

pub fn Works.after(self, orders: [Order]) -> Works {
  var works = copy self
  for order in orders { works.carry_out(order) }

  works
}

// The fewest orders that would turn these works into `wanted`.
pub fn Works.orders_for(self, wanted: Works) -> List<Order> {
  var orders = List<Order>()
  for place in Place.all {
    if wanted.units(place) != @units(place) { orders.push(:plant(place, wanted.units(place))) }
  }

  for route in Route.all {
    if wanted.wire(route) != @wire(route) { orders.push(:line(route, wanted.wire(route))) }
  }

  orders
}

// The order that puts back whatever `order` would change.
pub fn Works.reverting(self, order: Order) -> Order {
  match order {
    :line(route, _) => :line(route, @wire(route))
    :plant(place, _) => :plant(place, @units(place))
  }
}

// A new wire costs its full price, whatever it replaces. Taking things down is free, and brings no
// refund.
pub fn Works.price_of(self, order: Order) -> Size {
  match order {
    :line(route, wire) => if wire == @wire(route) { 0 } else { line_price(route, wire) }
    :plant(place, units) => plant_price(place, max(0, units - @units(place)))
  }
}

pub fn Works.price_of_all(self, orders: [Order]) -> Size {
  @orders_for(@after(orders)).sum(order => @price_of(order))
}

pub fn Works.upkeep(self) -> Size {
  lines = Route.all.sum(route => line_price(route, @wire(route)))
  plants = Place.all.sum(place => plant_price(place, @units(place)))
  (lines + plants) * upkeep_percent / 100
}

fn line_price(route: Route, wire: Wire?) -> Size { route.km * (wire?.price_per_km else 0) }
fn plant_price(place: Place, units: Size) -> Size { units * (place.plant?.price else 0) }
