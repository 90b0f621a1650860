import test_tabs { BoundingBox, BrowserTab, css, wait }
import ../player { open_after, spot }
import ../rules/company { Move }
import ../rules/valley { Place }

with test_tabs

fn open_zoomed(moves: List<Move>, width: Int, height: Int, zooms: Int) -> BrowserTab {
  tab = open_after(moves)
  tab.resize(width, height)
  tab.reload()
  for _ in 0..zooms { tab.click("Zoom in") }

  wait(1s)
  tab
}

fn is_inside(inner: BoundingBox, outer: BoundingBox) -> Bool {
  inner.x >= outer.x
    and inner.y >= outer.y
    and inner.x + inner.width <= outer.x + outer.width
    and inner.y + inner.height <= outer.y + outer.height
}

fn is_in_frame(tab: BrowserTab, target: Str) -> Bool {
  is_inside(tab.bounding_box(target), tab.bounding_box(css(".map")))
}

test "Tab brings Gull Point into a zoomed map, and Shift+Tab brings back the dam" {
  set_time_limit(120s)
  tab = open_zoomed([], 1440, 900, 2)
  tab.focus("Run the year")
  for (key, place) in [("tab", Place.gull_point), ("shift+tab", Place.heron_dam)] {
    while not tab.is_focused(spot(place.title)) { tab.press(key) }
    expect is_in_frame(tab, css("[data-buildings={place.name}]"))
    expect is_in_frame(tab, css("[data-place={place.name}] .name"))
  }
}
