// Which part of the picture is in view.
import extra/zoomable { Zoom, Zoomable }
import ./layout { Point }

// A phone starts close to the dam, since the whole valley would be too small to read.
var zoom = if is_phone() { Zoom.new(scale: 2.1, x: 0.25, y: 0.38) } else { Zoom.new() }

fn is_phone() -> Bool { Window.size().0 < 640 }

pub view Frame(children: view()) {
  <Zoomable label="Map of the valley" zoom={edit @zoom} most={4.0} fills={true}>
    children()
  </Zoomable>
}

// This much each way from a point holds the largest town, clear of the buttons in the frame's
// corners.
const room_across = 130.0
const room_down = 100.0

// Centers the map on a point, unless that's already well inside the frame.
pub fn bring_into_view(point: Point) {
  (x, y) = (point.x / layout.width, point.y / layout.height)
  if shows(@zoom.x, x, room_across / layout.width)
      and shows(@zoom.y, y, room_down / layout.height) {
    return
  }

  // On a phone, map.css makes the frame square.
  across = 1.0 / @zoom.scale
  down = if is_phone() { across * layout.width / layout.height } else { across }
  @zoom = Zoom.new(scale: @zoom.scale, x: nearest_middle(x, across), y: nearest_middle(y, down))
}

// Where to center a frame of this size, so that it shows nothing past the picture's edges.
fn nearest_middle(at: F64, size: F64) -> F64 {
  if size >= 1.0 { 0.5 } else { at.clamp(size / 2.0, 1.0 - size / 2.0) }
}

// These are shares of the picture's width, or of its height. The frame stops at the picture's
// edges.
fn shows(middle: F64, at: F64, room: F64) -> Bool {
  size = 1.0 / @zoom.scale
  start = min(middle - size / 2.0, 1.0 - size)
  end = max(middle + size / 2.0, size)
  start <= max(at - room, 0.0) and min(at + room, 1.0) <= end
}
