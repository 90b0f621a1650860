// A plain model of the company, written from README.md. It shares the price lists, the calendar and
// the dispatch with the game, and those have their own tests.
import random { Rng }
import ../power/dispatch { dispatch }
import ../power/grid { Grid, Junction, Line }
import ./calendar { Period, Year }
import ./catalog { Wire }
import ./valley { Place, Route, towns }
import ./works { Order }

// The lists go by the position of a Route or a Place.
pub data Model {
  wires: List<Wire?>,
  units: List<Int>,
  people: List<Int>,
  cash: Int,
  years_run: Int,
}

pub fn Model.new() -> Model {
  Model {
    wires: Route.all.map(route => if route == :heron_alderby { some(Wire.timber) } else { none }),
    units: Place.all.map(place => if place == :heron_dam { 1 } else { 0 }),
    people: Place.all.map(place => Int(place.people)),
    cash: 8_000_000,
    years_run: 0,
  }
}

pub fn Model.year(self) -> Year { min(@years_run + 1, 30) }

// The company once it has paid for some orders, even if it couldn't.
pub fn Model.having(self, orders: [Order]) -> Model {
  var next = copy self
  for order in orders {
    match order {
      :line(route, wire) => next.wires[Int(route)] = wire
      :plant(place, units) => next.units[Int(place)] = units
    }
  }

  for i, route in Route.all {
    wire = next.wires[i] else continue
    if wire == @wires[i] { continue }
    due = route.km * (wire.price_per_km - (@wires[i]?.price_per_km else 0) / 4)
    if due > 0 { next.cash -= due }
  }

  for i, place in Place.all {
    for _ in @units[i]..next.units[i] { next.cash -= place.plant?.price else 0 }
  }

  next
}

pub fn Model.may_buy(self, orders: [Order]) -> Bool {
  cash = @having(orders).cash
  @years_run < 30
    and (cash >= 0 or cash == @cash)
    and not orders.any(
      order => order is :plant(place, units) and units > (place.plant?.most else 0)
    )
}

// The same company with no line on a route.
fn Model.without(self, route: Route) -> Model { @having([:line(route, none)]) }

pub fn Model.evening_power(self) -> Int { dispatch(@grid(:evening)).delivered.sum() }

pub fn Model.fallen(self) -> Route? {
  if not [9, 13, 20, 29].has(@year()) { return none }

  var left = Map<Route, Int>()
  for i, route in Route.all {
    if @wires[i] is some(:timber | :steel) { left[route] = @without(route).evening_power() }
  }

  least = try left.values().min()
  tied = left.keys().filter(route => left[route] - least <= 10_000)
  longest = try tied.map(route => route.km).max()
  tied.filter(route => route.km == longest).min_by(route => route.title())
}

// One year's figures. The lists go by the position of a Place.
pub data Books {
  sold: List<Int> = [],
  lit: List<Int> = [],
  newcomers: List<Int> = [],
  compensation: List<Int> = [],
  profit: Int = 0,
}

pub fn Model.books(self) -> Books {
  var books = Books {}, days_down = 0
  flows = Period.all.map(period => dispatch(@grid(period)))
  var in_storm = copy flows
  if @fallen() is some(route) {
    wire = @wires[Int(route)] else panic("no line")
    days_down = if wire == :steel { 30 } else { 60 }
    in_storm = Period.all.map(period => dispatch(@without(route).grid(period)))
    books.profit -= route.km * wire.price_per_km / 10
  }

  for i, place in Place.all {
    var received = 0, made = 0, missed = 0
    for at, hours in [10, 5, 9] {
      (ordinary, stormy) = (hours * (365 - days_down), hours * days_down)
      received += ordinary * flows[at].delivered[i] + stormy * in_storm[at].delivered[i]
      made += ordinary * flows[at].generated[i] + stormy * in_storm[at].generated[i]
      missed += stormy * (flows[at].delivered[i] - in_storm[at].delivered[i])
    }

    here = flows[1].grid.junctions[i]
    lit_in_storm = @people[i] * in_storm[1].delivered[i] / max(1, here.demand)
    books.sold.push(received / 1_000_000)
    books.lit.push(@people[i] * flows[1].delivered[i] / max(1, here.demand))
    books.newcomers.push(min(books.lit[i], lit_in_storm) * place.growth / 100)
    books.compensation.push(if missed > 0 { missed / 1_000_000 * 200 } else { 0 })
    books.profit += 70 * books.sold[i] - made * here.cost / 1_000_000 - books.compensation[i]
    books.profit -= @units[i] * (place.plant?.price else 0) / 25
  }

  for i, route in Route.all {
    books.profit -= route.km * (@wires[i]?.price_per_km else 0) / 25
  }

  books
}

fn Model.grid(self, period: Period) -> Grid {
  junctions = Place.all.map(place => Junction {
    capacity: @units[Int(place)]
      * (place.plant.map(plant => calendar.output(plant, @year(), period)) else 0),
    cost: place.plant.map(plant => calendar.fuel_price(plant, @year())) else 0,
    demand: calendar.demand(place, @people[Int(place)], @year(), period),
  })

  lines = Route.all.map(route => Line {
    from: Int(route.from),
    to: Int(route.to),
    limit: (@wires[Int(route)]?.megawatts else 0) * 1_000_000,
    ohms: F64(route.km) * (@wires[Int(route)]?.ohms_per_km else 1.0),
  })

  Grid { junctions, lines }
}

pub fn Model.after_years(self, count: Int) -> Model {
  var later = copy self
  for _ in 0..min(count, 30 - @years_run) {
    books = later.books()
    later.cash += books.profit
    later.years_run += 1
    if later.years_run == 30 { break }
    for town in towns { later.people[Int(town)] += books.newcomers[Int(town)] }
  }

  later
}

// The first year in which each line is full on an ordinary day, if nothing more is bought.
pub fn Model.years_full(self) -> Map<Route, Int> {
  var found = Map<Route, Int>(), later = copy self
  for year in @year()..=30 {
    for period in Period.all {
      flow = dispatch(later.grid(period))
      for i, route in Route.all {
        wire = @wires[i] else continue
        is_full = flow.carried[i].abs() > wire.megawatts * 999_900
        if is_full and not found.has(route) { found[route] = year }
      }
    }

    later = later.after_years(1)
  }

  found
}

// An order that a player might give: a line from the network, a stronger or weaker wire, one unit
// more or fewer, or a line taken down.
pub fn Model.drawn_order(self, edit rng: Rng) -> Order {
  strung = Route.all.filter(route => @wires[Int(route)] is not none)
  place = rng.choice(strung.flat_map(route => [route.from, route.to])) else :heron_dam
  if rng.chance(0.35) and place.plant is some(plant) {
    units = @units[Int(place)]
    is_scrapping = units == plant.most or (units > 0 and rng.chance(0.3))
    return :plant(place, if is_scrapping { units - 1 } else { units + 1 })
  }

  route = rng.choice(Route.all.filter(each => each.touches(place))) else panic("no route")
  wires: List<Wire?> = [
    some(:timber), some(:timber), some(:timber), some(:steel), some(:pylons), none,
  ]
  :line(route, wires[rng.below(if strung.has(route) { 6 } else { 5 })])
}

// A good first purchase, which earns enough to pay for upgrades later.
pub const opening: List<Order> = [
  :line(:alderby_kingsmead, some(:timber)), :line(:heron_fold, some(:timber)),
  :line(:fold_millbeck, some(:timber)),
]
