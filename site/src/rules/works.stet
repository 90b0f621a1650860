// The lines and generators that the company owns, and the orders that change them.
import json { Json }
import ./catalog { Wire }
import ./valley { Place, Route }

pub const upkeep_percent = 4

pub type Units = Int where 0 <= it <= 5

// An order says how a route or a plant should end up, so giving it twice changes nothing more.
pub type Order = line(route: Route, wire: Wire?) | plant(place: Place, units: Units)

pub Order is Json

pub fn Order.is_possible(self) -> Bool {
  match self {
    :line(_, _) => true
    :plant(place, units) => units <= (place.plant?.most else 0)
  }
}

pub type Works { wires: Map<Route, Wire>, plants: Map<Place, Units> }

pub const no_works = Works { wires: Map(), plants: Map() }

// The company starts with one dam, and a line to one village.
pub fn Works.new() -> Works {
  var works = copy no_works
  works.carry_out(:plant(:heron_dam, 1))
  works.carry_out(:line(:heron_alderby, some(:timber)))
  works
}

pub fn Works.wire(self, route: Route) -> Wire? { @wires.get(route) }
pub fn Works.units(self, place: Place) -> Units { @plants.get(place) else 0 }

pub spec fn fits_the_sites(works: Works) -> Bool {
  every place: Place { works.units(place) <= (place.plant?.most else 0) }
}

// Whether the company has a generator or the end of a line there.
pub fn Works.reaches(self, place: Place) -> Bool {
  @units(place) > 0 or @wires.any((route, _) => route.touches(place))
}

// Whether a route has a line that a storm could fell.
pub fn Works.can_lose(self, route: Route) -> Bool {
  @wire(route) is some(kind) and catalog.days_down(kind) > 0
}

fn Works.carry_out(edit self, order: Order) {
  match order {
    :line(route, some(wire)) => @wires[route] = wire
    :line(route, none) => _ = @wires.swap_remove(route)
    :plant(place, units) => @plants[place] = units
  }
}

// What the last order that names a route asks for, or `otherwise` if none does.
pub spec fn wire_ordered(orders: [Order], route: Route, otherwise: Wire?) -> Wire? {
  last = orders.last() else return otherwise
  if last is :line(named, wire) and named == route { return wire }
  wire_ordered(orders[..orders.size - 1], route, otherwise)
}

pub spec fn units_ordered(orders: [Order], place: Place, otherwise: Int) -> Int {
  last = orders.last() else return otherwise
  if last is :plant(named, units) and named == place { return units }
  units_ordered(orders[..orders.size - 1], place, otherwise)
}

// `after` has all that was ordered, and is otherwise just like `before`.
pub spec fn is_as_ordered(before: Works, orders: [Order], after: Works) -> Bool {
  (every route: Route {
    after.wire(route) == wire_ordered(orders, route, before.wire(route))
  })
    and (every place: Place {
      after.units(place) == units_ordered(orders, place, before.units(place))
    })
}

pub fn Works.after(self, orders: [Order]) -> Works {
  claim is_as_ordered(self, orders, result)
  claim if fits_the_sites(self) and orders.all(order => order.is_possible()) {
    fits_the_sites(result)
  }

  var works = copy self
  for at, order in orders {
    invariant is_as_ordered(self, orders[..at], works)
    invariant if fits_the_sites(self) and orders.all(each => each.is_possible()) {
      fits_the_sites(works)
    }

    works.carry_out(order)
  }

  works
}

// The fewest orders that would turn these works into `wanted`.
pub fn Works.orders_for(self, wanted: Works) -> List<Order> {
  claim is_as_ordered(self, result, wanted)
  claim result.sum(order => @price_of(order)) == price_after_trade_ins(self, wanted)

  var orders = List<Order>()
  for at, place in Place.all {
    invariant is_ordered_up_to(self, orders, wanted, at, 0)
    invariant orders.sum(order => @price_of(order))
      == Place.all[..at].sum(each => price_of_units_added(self, wanted, each))

    if wanted.units(place) != @units(place) { orders.push(:plant(place, wanted.units(place))) }
  }

  spec for_plants = orders.sum(order => @price_of(order))
  for at, route in Route.all {
    invariant is_ordered_up_to(self, orders, wanted, Place.all.size, at)
    invariant orders.sum(order => @price_of(order))
      == for_plants
        + Route.all[..at].sum(each => price_of_wire_added(self, wanted, each))
        - Route.all[..at].sum(each => wire_traded_in(self, wanted, each))

    if wanted.wire(route) != @wire(route) { orders.push(:line(route, wanted.wire(route))) }
  }

  orders
}

// The orders make this many of the places and routes as they're wanted, and leave the rest alone.
spec fn is_ordered_up_to(
  owned: Works,
  orders: [Order],
  wanted: Works,
  places: Int,
  routes: Int,
) -> Bool {
  (every place: Place {
    units_ordered(orders, place, owned.units(place))
      == if Int(place) < places { wanted.units(place) } else { owned.units(place) }
  })
    and (every route: Route {
      wire_ordered(orders, route, owned.wire(route))
        == if Int(route) < routes { wanted.wire(route) } else { owned.wire(route) }
    })
}

// The order that puts back whatever `order` would change.
pub fn Works.reverting(self, order: Order) -> Order {
  match order {
    :line(route, _) => :line(route, @wire(route))
    :plant(place, _) => :plant(place, @units(place))
  }
}

// The price after any trade-in. Taking things down is free, and brings no refund.
pub fn Works.price_of(self, order: Order) -> Size { @full_price_of(order) - @trade_in_for(order) }

fn Works.full_price_of(self, order: Order) -> Size {
  match order {
    :line(route, wire) => if wire == @wire(route) { 0 } else { line_price(route, wire) }
    :plant(place, units) => plant_price(place, max(0, units - @units(place)))
  }
}

// What the old wire takes off an order's price. A quarter of great pylons is more than timber
// costs, and building never makes money, so the new wire's price is the most that comes off.
pub fn Works.trade_in_for(self, order: Order) -> Size {
  claim match order {
    :line(route, _) => result == wire_traded_in(self, @after([order]), route)
    :plant(_, _) => result == 0
  }

  :line(route, _) = order else return 0
  min(line_price(route, @wire(route)) / 4, @full_price_of(order))
}

pub spec fn price_after_trade_ins(before: Works, after: Works) -> Int {
  price_of_additions(before, after) - Route.all.sum(route => wire_traded_in(before, after, route))
}

pub spec fn wire_traded_in(before: Works, after: Works, route: Route) -> Int {
  match (before.wire(route), after.wire(route)) {
    (some(:pylons), some(:timber)) => Wire.timber.price_per_km * route.km
    (some(sold), some(bought)) if sold != bought => sold.price_per_km * route.km / 4
    else => 0
  }
}

// The catalog's price for whatever `after` has that `before` lacks.
pub spec fn price_of_additions(before: Works, after: Works) -> Int {
  Place.all.sum(place => price_of_units_added(before, after, place))
    + Route.all.sum(route => price_of_wire_added(before, after, route))
}

pub spec fn price_of_units_added(before: Works, after: Works, place: Place) -> Int {
  plant = place.plant else return 0
  plant.price * max(0, after.units(place) - before.units(place))
}

pub spec fn price_of_wire_added(before: Works, after: Works, route: Route) -> Int {
  wire = after.wire(route) else return 0
  if before.wire(route) == wire { 0 } else { wire.price_per_km * route.km }
}

pub fn Works.price_of_all(self, orders: [Order]) -> Size {
  claim result == price_after_trade_ins(self, @after(orders))

  @orders_for(@after(orders)).sum(order => @price_of(order))
}

pub fn Works.upkeep(self) -> Size {
  claim result == price_of_additions(no_works, self) * 4 / 100

  lines = Route.all.sum(route => line_price(route, @wire(route)))
  plants = Place.all.sum(place => plant_price(place, @units(place)))
  (lines + plants) * upkeep_percent / 100
}

pub fn line_price(route: Route, wire: Wire?) -> Size { route.km * (wire?.price_per_km else 0) }
fn plant_price(place: Place, units: Size) -> Size { units * (place.plant?.price else 0) }
