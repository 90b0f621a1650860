// Which part of the picture is in view.
import viewport
import extra/zoomable { Zoom, Zoomable }
import ../game
import ../rules/valley { Place }
import ./layout { Point, position }

live is_phone = viewport.width < 640
var zoom = opening_zoom()

// A page can become a phone's width after it has loaded, as when the phone is turned upright.
task fit_the_screen {
  restart on @is_phone

  @zoom = opening_zoom()
}

// A phone starts close to the company's works, since the whole valley would be too small to read.
fn opening_zoom() -> Zoom {
  if not @is_phone { return Zoom.new() }

  sites = Place.all.filter(place => game.works.reaches(place)).map(position)
  middle = sites.min_by(site => sites.sum(other => site.distance(other)).to_int_clamped())
  centered_on(middle else position(:heron_dam), 2.1)
}

pub view Frame(children: view()) {
  <Zoomable label="Map of the valley" zoom={edit @zoom} most={4.0} fills={true}>
    children()
  </Zoomable>
}

// This much each way from a point holds the largest town, clear of the buttons in the frame's
// corners.
const room_across = 130.0
const room_down = 100.0

// Centers the map on a point, unless that's already well inside the frame.
pub fn bring_into_view(point: Point) {
  (x, y) = (point.x / layout.width, point.y / layout.height)
  if shows(@zoom.x, x, room_across / layout.width)
      and shows(@zoom.y, y, room_down / layout.height) {
    return
  }

  @zoom = centered_on(point, @zoom.scale)
}

fn centered_on(point: Point, scale: F64) -> Zoom {
  // On a phone, map.css makes the frame square.
  across = 1.0 / scale
  down = if @is_phone { across * layout.width / layout.height } else { across }
  Zoom.new(
    scale: scale,
    x: nearest_middle(point.x / layout.width, across),
    y: nearest_middle(point.y / layout.height, down),
  )
}

// Where to center a frame of this size, so that it shows nothing past the picture's edges.
fn nearest_middle(at: F64, size: F64) -> F64 {
  if size >= 1.0 { 0.5 } else { at.clamp(size / 2.0, 1.0 - size / 2.0) }
}

// These are shares of the picture's width, or of its height. The frame stops at the picture's
// edges.
fn shows(middle: F64, at: F64, room: F64) -> Bool {
  size = 1.0 / @zoom.scale
  start = min(middle - size / 2.0, 1.0 - size)
  end = max(middle + size / 2.0, size)
  start <= max(at - room, 0.0) and min(at + room, 1.0) <= end
}
