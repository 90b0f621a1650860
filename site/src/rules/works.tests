import ./samples { pylons, steel, timber }

test "the company starts with one dam and one village" {
  expect Place.all.filter(place => Works().reaches(place)) == [:heron_dam, :alderby]
  expect Works().upkeep() == 648_000  // That's 4% of $15M and of 12 km at $100,000.
}

test "only what's new is paid for" {
  works = Works()
  expect works.price_of(timber(:heron_alderby)) == 0
  expect works.price_of(steel(:heron_alderby)) == 4_260_000
  expect works.price_of(:line(:heron_alderby, none)) == 0
  expect works.price_of(:plant(:heron_dam, 3)) == 30_000_000
  expect works.price_of(:plant(:heron_dam, 0)) == 0
}

// Heron Dam – Alderby is 12 km long, so its full prices are $1.2M, $4.56M and $10.8M.
test "a quarter of the old wire's price comes off a different one, down to nothing" {
  cases: List<(Wire?, Wire?, Int, Int)> = [
    (none, some(:steel), 0, 4_560_000),
    (some(:timber), some(:steel), 300_000, 4_260_000),
    (some(:timber), some(:pylons), 300_000, 10_500_000),
    (some(:steel), some(:timber), 1_140_000, 60_000),
    (some(:steel), some(:pylons), 1_140_000, 9_660_000),
    (some(:pylons), some(:steel), 2_700_000, 1_860_000),
    (some(:pylons), some(:timber), 1_200_000, 0),
    (some(:pylons), some(:pylons), 0, 0),
    (some(:pylons), none, 0, 0),
  ]

  for (owned, wanted, trade_in, price) in cases {
    works = Works().after([:line(:heron_alderby, owned)])
    expect works.trade_in_for(:line(:heron_alderby, wanted)) == trade_in
    expect works.price_of(:line(:heron_alderby, wanted)) == price
  }
}

test "what's left of a trade-in doesn't come off the rest of the plan" {
  works = Works().after([pylons(:heron_alderby)])
  expect works.price_of_all([timber(:heron_alderby), :plant(:alderby, 3)]) == 1_800_000
}

test "an order that a later one replaces isn't charged" {
  expect Works().price_of_all([:plant(:alderby, 3), :plant(:alderby, 1), :plant(:alderby, 1)])
    == 600_000
}

test "the fewest orders have the same effect as all of them" (orders: List<Order>) {
  wanted = Works().after(orders)
  reached = Works().after(Works().orders_for(wanted))
  expect Route.all.all(route => reached.wire(route) == wanted.wire(route))
  expect Place.all.all(place => reached.units(place) == wanted.units(place))
}

expect Order.plant(:heron_dam, 4).is_possible() and not Order.plant(:heron_dam, 5).is_possible()
expect not Order.plant(:crossways, 1).is_possible()
