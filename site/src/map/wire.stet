// A line of towers between two points, with a wire that sags as it nears its limit.
import ../format
import ../rules/catalog { Wire }
import ../rules/readings
import ./layout { Point }

const spans = 3
const terminal_height = 34.0

pub type Strain = easy | strained | full

// `load` is the share of the line's limit that's in use.
pub fn strain(load: F64) -> Strain {
  if readings.is_full_load(load) { :full } else if load >= 0.75 { :strained } else { :easy }
}

// A wire heats by the square of its current, so most of the sag comes near the limit.
fn sag(load: F64) -> F64 { 2.0 + 22.0 * load * load }

table tower_height(wire: Wire) -> F64 {
  :timber => 29.0
  :steel  => 37.0
  :pylons => 46.0
}

table tower_shape(wire: Wire) -> Str {
  :timber => "M 0 0 V -33 M -7 -29 H 7 M -5 -29 L 0 -23 L 5 -29"
  :steel  => "M -5 0 L 0 -43 L 5 0 M -9 -37 H 9 M -7 -30 H 7 M -5 0 L 4 -9 L -3 -17 L 2 -24"
  :pylons => "M -10 0 L -4 -26 L 0 -56 L 4 -26 L 10 0 L -7 -13 L 4 -26 H -4 L 7 -13 Z M -12 -46 H 12 L 0 -51 Z M -15 -35 H 15 L 0 -41 Z"
}

// `watts` is positive when power runs from `from` to `to`.
pub view PowerLine(
  from: Point,
  to: Point,
  wire: Wire,
  watts: Int,
  load: F64,
  is_planned: Bool = false,
) {
  live path = wire_path(from, to, wire, load)

  <g class="power-line {wire.name} {strain(load).name}" class.planned={is_planned}>
    for i in 1..spans {
      <path
        class="tower"
        d={tower_shape(wire)}
        transform="translate({from.toward(to, F64(i) / F64(spans)).svg()})"
      />
    }
    <path class="halo" d={@path}/>
    <path class="wire" d={@path}/>
    if load > 0.001 {
      <path class="current" class.backward={watts < 0} d={@path}/>
    }
  </g>
}

// The towers have toppled away from each other, and the wire trails on the ground from each end.
pub view FallenLine(from: Point, to: Point, wire: Wire, is_planned: Bool) {
  <g class="power-line fallen {wire.name}" class.planned={is_planned}>
    <FallenHalf end={from} other_end={to} wire={wire} lean={48.0}/>
    <FallenHalf end={to} other_end={from} wire={wire} lean={78.0}/>
  </g>
}

// `lean` is in degrees from upright.
view FallenHalf(end: Point, other_end: Point, wire: Wire, lean: F64) {
  live foot = end.toward(other_end, 1.0 / F64(spans))
  live tip = end.toward(other_end, 0.43).moved(0.0, 3.0)
  live path = "M {end.moved(0.0, -terminal_height).svg()} Q {end.toward(@foot, 0.4).moved(0.0, 10.0).svg()} {@foot.moved(0.0, 4.0).svg()} T {@tip.svg()}"

  <path
    class="tower"
    d={tower_shape(wire)}
    transform="translate({@foot.svg()}) rotate({if end.x < other_end.x { -lean } else { lean }})"
  />
  <path class="halo" d={@path}/>
  <path class="wire" d={@path}/>
  <path class="frayed" d="M {@tip.svg()} m -5 -5 l 10 10 m 0 -10 l -10 10"/>
}

// The pole at a junction, where its wires meet.
pub view Terminal(at: Point) {
  <g class="terminal" transform="translate({at.svg()})">
    <path class="tower" d="M 0 2 V {-terminal_height} M -6 -27 H 6"/>
    <circle cy={-terminal_height} r="4"/>
  </g>
}

pub view TowerIcon(wire: Wire) {
  <svg class={wire.name} viewBox="-18 -58 36 60" width="21" height="35" aria-hidden="true">
    <path class="tower" d={tower_shape(wire)}/>
  </svg>
}

fn wire_path(from: Point, to: Point, wire: Wire, load: F64) -> Text {
  var last = from.moved(0.0, -terminal_height)
  var path = "M {last.svg()}"
  for i in 1..=spans {
    height = if i == spans { terminal_height } else { tower_height(wire) }
    next = from.toward(to, F64(i) / F64(spans)).moved(0.0, -height)

    // A quadratic curve dips half as far as its control point.
    control = last.toward(next, 0.5).moved(0.0, 2.0 * sag(load))
    path.add(" Q {control.svg()} {next.svg()}")
    last = next
  }

  path
}

// A line's tag goes beside its middle span, on the side that the wire sags away from.
pub fn tag_position(from: Point, to: Point) -> Point {
  slope = ((to.y - from.y) / (to.x - from.x)).clamp(-1.0, 1.0)
  from.toward(to, 0.5).moved(32.0 * slope, -56.0 + 18.0 * slope.abs())
}

// A label with an arrow that points the way that the power goes. `was` is its flow without the
// plan.
pub view FlowTag(from: Point, to: Point, watts: Int, load: F64, was: Int? = none) {
  live text = format.power(watts)
  live width = 30.0 + 7.6 * F64(@text.char_count())
  live heading =
    (to.y - from.y).atan2(to.x - from.x).to_degrees() + (if watts < 0 { 180.0 } else { 0.0 })

  <g class="tag {strain(load).name}" transform="translate({tag_position(from, to).svg()})">
    <rect x={-@width / 2.0} y="-11" width={@width} height="22" rx="11"/>
    if load > 0.001 {
      <path
        class="arrow"
        d="M 6 0 L -5 -4 L -3 0 L -5 4 Z"
        transform="translate({13.0 - @width / 2.0} 0) rotate({@heading.to_fixed(0)})"
      />
    }
    <text x="7" y="5">{@text}</text>
    if was is some(before) and change_from(before, watts) is some(change) {
      <text class="was" y="-15">{change}</text>
    }
  </g>
}

pub view FallenTag(from: Point, to: Point) {
  <g class="tag fallen" transform="translate({tag_position(from, to).svg()})">
    <rect x="-28" y="-11" width="56" height="22" rx="11"/>
    <text y="5">"down"</text>
  </g>
}

fn change_from(before: Int, after: Int) -> Text? {
  (earlier, later) = (format.power(before), format.power(after))
  has_turned = (before < 0) != (after < 0) and earlier != "0.0" and later != "0.0"
  if has_turned { return "was −{earlier}" }
  if earlier == later { none } else { "was {earlier}" }
}

expect change_from(2_000_000, -2_000_000) == "was −2.0"
expect change_from(-3, 2) is none
