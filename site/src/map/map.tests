import random
import test_tabs { BoundingBox, BrowserTab, css, wait }
import ../player { open_after, spot }
import ../rules/company { Move }
import ../rules/samples { timber, years }
import ../rules/valley { Place, Route }
import ../rules/works

with test_tabs

fn open_zoomed(moves: List<Move>, width: Int, height: Int, zooms: Int) -> BrowserTab {
  tab = open_after(moves)
  tab.resize(width, height)
  tab.reload()
  for _ in 0..zooms { tab.click("Zoom in") }

  wait(1s)
  tab
}

fn is_inside(inner: BoundingBox, outer: BoundingBox) -> Bool {
  inner.x >= outer.x
    and inner.y >= outer.y
    and inner.x + inner.width <= outer.x + outer.width
    and inner.y + inner.height <= outer.y + outer.height
}

fn grown(box: BoundingBox, pixels: F64) -> BoundingBox {
  BoundingBox {
    x: box.x - pixels,
    y: box.y - pixels,
    width: box.width + 2.0 * pixels,
    height: box.height + 2.0 * pixels,
  }
}

fn is_in_frame(tab: BrowserTab, target: Str) -> Bool {
  is_inside(tab.bounding_box(target), tab.bounding_box(css(".map")))
}

test "Tab brings Gull Point into a zoomed map, and Shift+Tab brings back the dam" {
  set_time_limit(120s)
  tab = open_zoomed([], 1440, 900, 2)
  tab.focus("Run the year")
  before = tab.bounding_box(css(".map"))
  for (key, place) in [("tab", Place.gull_point), ("shift+tab", Place.heron_dam)] {
    while not tab.is_focused(spot(place.title)) { tab.press(key) }
    expect tab.bounding_box(css(".map")) == before
    expect is_in_frame(tab, css("[data-buildings={place.name}]"))
    expect is_in_frame(tab, css("[data-place={place.name}] .name"))
  }
}

// Nearly every route is strung or offered, and the towns have grown.
fn widespread() -> List<Move> {
  orders = [timber(:alderby_kingsmead), timber(:raven_gale), timber(:falls_blackseam)]
  sets = [Place.millbeck, Place.saltmouth, Place.slatewell].map(town => works.Order.plant(town, 1))
  [Move.build(orders + sets)] + years(29)
}

test "whatever takes the keyboard's focus is in view, and the page stays still" {
  set_time_limit(600s)
  (width, height, zooms) = each((1440, 900, 1), (1440, 900, 2), (390, 800, 0), (390, 800, 1))
  tab = open_zoomed(widespread(), width, height, zooms)
  frame = tab.bounding_box(css(".map"))
  controls =
    [css(".periods"), "Zoom in", "Zoom out", "Show all"].map(target => tab.bounding_box(target))

  tab.press("tab")
  var titles = Place.all.map(place => Text(place.title)) + Route.all.map(route => route.title())
  var rng = random.new(width + zooms)
  rng.shuffle(edit titles)
  for title in titles {
    if tab.count(spot(title)) == 0 { continue }
    tab.focus(spot(title))
    box = tab.bounding_box(spot(title))
    expect is_inside(box, frame) and not controls.any(control => control.overlaps(box))
    expect tab.bounding_box(css(".map")) == frame
    expect is_inside(frame, grown(tab.bounding_box(css(".network")), 0.5))
    if Place.all.first_where(place => place.title == title) is some(place) {
      expect is_in_frame(tab, css("[data-buildings={place.name}]"))
    }
  }
}

test "in a window that's shorter than the map, the page scrolls to the focus too" {
  set_time_limit(240s)
  tab = open_zoomed([], 900, 400, each(0, 2))
  window = BoundingBox { x: 0.0, y: 0.0, width: 900.0, height: 400.0 }
  tab.press("tab")
  for title in ["Gale Moor", "Barley End", "Heron Dam", "Gull Point"] {
    tab.focus(spot(title))
    expect is_inside(tab.bounding_box(spot(title)), window) and is_in_frame(tab, spot(title))
  }
}

test "pressing a place or a route at the frame's edge doesn't move the map" {
  set_time_limit(240s)
  is_finger = each(false, true)
  tab = open_zoomed([], 390, 800, 0)
  before = tab.bounding_box(css(".network"))
  for title in ["Millbeck", "Alderby – Kingsmead"] {
    tab.press("2")
    if is_finger { tab.tap(spot(title)) } else { tab.click(spot(title)) }
    expect tab.texts(css(".inspector h2")) == [title]
    expect tab.bounding_box(css(".network")) == before
  }
}

test "on a phone, the map opens with names 11 pixels high and each + 20 across" {
  set_time_limit(120s)
  tab = open_after([])
  tab.resize(390, 800)

  // It either loads at this width, or is turned upright afterward.
  if each(true, false) { tab.reload() }
  wait(1s)
  expect tab.bounding_boxes(css(".place .name")).all(name => name.height >= 11.0)
  pluses = tab.bounding_boxes(css(".plus circle"))
  expect pluses.size == 6
  expect pluses.all(plus => plus.width >= 20.0 and is_inside(plus, tab.bounding_box(css(".map"))))
  expect is_in_frame(tab, spot("Heron Dam")) and is_in_frame(tab, spot("Alderby"))
}

test "a phone opens on the company's part of the valley, wherever that is" {
  set_time_limit(120s)
  moved = [timber(:saltmouth_gull), :plant(:heron_dam, 0), :line(:heron_alderby, none)]
  tab = open_zoomed([:build(moved)], 390, 800, 0)
  expect is_in_frame(tab, spot("Saltmouth")) and is_in_frame(tab, spot("Saltmouth – Gull Point"))
}
