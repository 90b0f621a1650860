import test_tabs { BrowserTab, css }
import ../player { open_after, open_overloaded }
import ../power/dispatch { dispatch }
import ../power/flow { Flow }
import ../power/grid { Grid, Junction }
import ../rules/census { first_census }
import ../rules/report { Report }
import ../rules/samples { timber }
import ../rules/works { Works }

with test_tabs

// How far the first span of a line hangs below the straight way between its ends.
fn drawn_sag(tab: BrowserTab, route: Route) -> F64 {
  path = tab.attribute(css("[data-line={route.name}] .wire"), "d") else panic("no wire")
  numbers = path.split(' ').list().filter_map(word => word.to_float())
  ((numbers[3] - (numbers[1] + numbers[5]) / 2.0) / 2.0).round()
}

fn is_red(flow: Flow, route: Route) -> Bool { wire.strain(readings.load(flow, route)) == :full }

test "a wire sags with its load, and turns red at its limit" {
  tab = open_overloaded()
  expect tab.texts(css(".network .tag.full")) == ["8.0"]
  expect drawn_sag(tab, :heron_alderby) == 24.0

  // At night the towns take 45% of 2.4 and 7 MW, which is 53% of the limit.
  tab.click("Night")
  expect tab.texts(css(".network .tag.easy")) == ["4.2", "3.2"]
  expect drawn_sag(tab, :heron_alderby) == 8.0
}

test "a wire that's a hair under its limit is red just when the rules call it full" {
  // In year 6, these people want 1,100 W each.
  var census = first_census()
  census[:alderby] = 7_272
  flow = Report(Works(), census, 6).flows.ordinary.evening
  expect readings.carried(flow, :heron_alderby) == 7_999_200
  expect is_red(flow, :heron_alderby) == readings.is_full(flow, :heron_alderby)
}

type Headroom = Int where 0 <= it <= 10_000

test "any kind of wire is red just when the rules call it full" (kind: Wire, headroom: Headroom) {
  limit = kind.megawatts * 1_000_000
  flow = dispatch(Grid {
    junctions: [Junction { capacity: limit }, Junction { demand: limit - headroom }],
    lines: [grid.Line { from: 0, to: 1, limit, ohms: 1.0 }],
  })

  expect is_red(flow, Route.all[0]) == readings.is_full(flow, Route.all[0])
}

test "power divides round a loop by resistance" {
  // The loop is 12 + 15 + 22 km. The dam's line to Alderby takes (2.4 × 37 + 1.8 × 22) / 49 MW.
  tab = open_after([:build([timber(:heron_thornby), timber(:alderby_thornby)])])
  expect tab.texts(css(".network .tag")) == ["2.6", "1.6", "0.2"]
  expect tab.count(css(".current.backward")) == 0
}

test "power that goes against a route's own direction is drawn running backward" {
  tab = open_after([:build([timber(:fold_alderby)])])
  expect tab.texts(css(".network .tag")) == ["3.4", "1.0"]
  expect tab.count(css(".current.backward")) == 1
  expect tab.count(css("[data-line=fold_alderby] .backward")) == 1
}

test "a tag's arrow points the way that the power goes" {
  // From Alderby, High Fold is 125 to the right and 154 up, which is 51° above the level.
  tab = open_after([:build([timber(:fold_alderby)])])
  transform = tab.attribute(css("[aria-label='High Fold – Alderby'] .arrow"), "transform")
  expect transform?.ends_with("rotate(309)") == true
}
