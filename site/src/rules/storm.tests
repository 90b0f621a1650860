import ../player { timber }
import ./report { Report }
import ./valley { Place }
import ./works { Order }

// The line that would fall in year 1, when each person wants just 1 kW.
fn felled(orders: [Order], people: [(Place, Size)] = []) -> Route? {
  var census = report.first_census()
  for (town, count) in people { census[town] = count }

  works = Works().after(orders)
  line_to_fall(works, Report(works, census, 1).flows.evening)
}

test "great pylons never fall, however much depends on them" {
  pylons = Order.line(:heron_alderby, some(:pylons))
  expect felled([pylons]) is none
  expect felled([:line(:heron_alderby, none)]) is none
  expect felled([pylons, timber(:gale_falls)]) == Route.gale_falls
  expect felled([:line(:heron_alderby, some(:steel))]) == Route.heron_alderby
}

test "a longer line falls if it's within 10 kW of the worst, and no further" {
  // Each town has a line of its own from the dam, and Alderby has 2,400 people.
  spur = [timber(:heron_fold)]
  expect felled(spur, people: [(:high_fold, 2_390)]) == Route.heron_fold
  expect felled(spur, people: [(:high_fold, 2_389)]) == Route.heron_alderby
}

test "a tie is measured from the worst line, and not from another that's tied" {
  // The lines to Alderby, High Fold and Thornby are 12, 20 and 22 km long.
  spurs = [timber(:heron_fold), timber(:heron_thornby)]
  expect felled(spurs, people: [(:high_fold, 2_392), (:thornby, 2_384)]) == Route.heron_fold
}

test "of tied lines that are as long as each other, the first by its name on the page falls" {
  // Each is 20 km. In the table of routes, Heron Dam's comes first and Barley End's last.
  idle = [
    Order.plant(:heron_dam, 0), timber(:heron_fold), timber(:gale_slatewell),
    timber(:barley_saltmouth),
  ]
  expect felled(idle[..3]) == Route.gale_slatewell
  expect felled(idle) == Route.barley_saltmouth
}
