test "the company starts with one dam and one village" {
  expect Place.all.filter(place => Works().reaches(place)) == [:heron_dam, :alderby]
  expect Works().upkeep() == 648_000  // That's 4% of $15M and of 12 km at $100,000.
}

test "only what's new is paid for" {
  works = Works()
  expect works.price_of(:line(:heron_alderby, some(:timber))) == 0
  expect works.price_of(:line(:heron_alderby, some(:steel))) == 4_560_000
  expect works.price_of(:line(:heron_alderby, none)) == 0
  expect works.price_of(:plant(:heron_dam, 3)) == 30_000_000
  expect works.price_of(:plant(:heron_dam, 0)) == 0
}

test "an order that a later one replaces isn't charged" {
  expect Works().price_of_all([:plant(:alderby, 3), :plant(:alderby, 1), :plant(:alderby, 1)])
    == 600_000
}

test "the fewest orders have the same effect as all of them" (orders: List<Order>) {
  wanted = Works().after(orders)
  reached = Works().after(Works().orders_for(wanted))
  expect Route.all.all(route => reached.wire(route) == wanted.wire(route))
  expect Place.all.all(place => reached.units(place) == wanted.units(place))
}

expect Order.plant(:heron_dam, 4).is_possible() and not Order.plant(:heron_dam, 5).is_possible()
expect not Order.plant(:crossways, 1).is_possible()
