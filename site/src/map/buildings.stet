// Drawings of towns and generators. Each stands round the origin, where its terminal pole goes.
import ../rules/catalog { Plant }
import ./layout { Point }

// A town fills these plots in order as it grows.
const plots: List<Point> = [
  Point(-17.0, 6.0), Point(17.0, 8.0), Point(-37.0, 9.0), Point(30.0, -4.0), Point(-27.0, -6.0),
  Point(39.0, 11.0), Point(11.0, -8.0), Point(-48.0, -3.0), Point(51.0, -1.0), Point(-9.0, -11.0),
  Point(-58.0, 10.0), Point(23.0, -16.0), Point(-37.0, -16.0), Point(61.0, 11.0),
  Point(43.0, -14.0), Point(-19.0, -21.0), Point(3.0, -22.0),
]

// `supply` is the share of its demand that the town gets, and that share of its houses is lit.
pub view Town(people: Size, supply: F64) {
  live count = (F64(people).sqrt() / 13.0).to_int_clamped(2, plots.size)
  live lit = if supply >= 1.0 {
    @count
  } else {
    (supply * F64(@count)).ceil().to_int_clamped(0, @count - 1)
  }

  live back_to_front = List.filled_by(@count, i => i).sorted_by(i => plots[i].y.to_int_clamped())

  <g class="glow">
    <ellipse rx={60 + 4 * @count} ry={36 + 2 * @count} cy="-4" fill="url(#glow)" opacity={supply}/>
  </g>
  for i in @back_to_front {
    <House
      at={plots[i]}
      floors={if plots[i].y < -12.0 { 3 } else if plots[i].y < -5.0 { 2 } else { 1 }}
      is_lit={i < @lit}
      is_slate={i % 3 == 2}
    />
  }
}

view House(at: Point, floors: Int, is_lit: Bool, is_slate: Bool) {
  live height = 4 + 8 * floors

  <g transform="translate({at.svg()})">
    <g class="house" class.lit={is_lit}>
      <rect class="paint wall" x="-9" y={-@height} width="18" height={@height}/>
      <path class="paint roof" class.slate={is_slate} d="M -11 {-@height} l 5 -8 h 12 l 5 8 z"/>
      for floor in 0..floors {
        <path class="windows" d="M -6 {-9 - 8 * floor} h 4 v 5 h -4 z m 8 0 h 4 v 5 h -4 z"/>
      }
    </g>
  </g>
}

// A site with nothing built has the outline of one unit, unless it's a town.
pub view Generator(plant: Plant, units: Size, is_running: Bool) {
  live drawn = if plant == :diesel { units } else { max(units, 1) }

  match plant {
    :dam => <path class="paint concrete" d="M -48 -17 Q 0 -9 48 -17 L 38 8 Q 0 16 -38 8 Z"/>
    :falls => <Waterfall/>
    else => {}
  }
  <g class="generator" class.unbuilt={units == 0} class.running={is_running}>
    for i in 0..@drawn { <Unit plant={plant} index={i}/> }
  </g>
}

view Unit(plant: Plant, index: Int) {
  // Units go on alternate sides of the pole, working outward.
  live offset = (if index % 2 == 0 { -1 } else { 1 }) * (1 + index / 2 * 2)

  match plant {
    :dam => <path class="spill" d="M {@offset * 10} -8 v 20"/>
    :falls => <path class="paint concrete" d="M {-30 - 15 * index} 10 v -18 l 7 -7 l 7 7 v 18 z"/>
    :solar => <path
      class="paint panel"
      d="M {@offset * 17 - 17} 8 l 7 -18 h 27 l -7 18 z m 9 0 l 7 -18 m 2 18 l 7 -18 m -21 9 h 26"
    />
    :wind => <Turbine at={Point(F64(@offset) * 17.0, 6.0 - F64(index) * 2.0)} index={index}/>
    :coal => <Furnace x={@offset * 19} chimney={46}/>
    :gas => <Furnace x={@offset * 19} chimney={28}/>
    :diesel => <path
      class="paint engine"
      d="M {-8 + 6 * index} 14 v -7 h 1 v -4 h 2 v 4 h 2 v 7 z"
    />
  }
}

view Turbine(at: Point, index: Int) {
  <g transform="translate({at.moved(0.0, -52.0).svg()})">
    <path class="paint enamel" d="M -1 0 L -2.5 52 h 5 L 1 0 z"/>
    <g class="blades">
      for blade in 0..3 {
        <path
          class="paint enamel"
          d="M 0 0 l -3 -7 l 3 -17 l 1.5 17 z"
          transform="rotate({blade * 120 + index * 40})"
        />
      }
    </g>
  </g>
}

view Furnace(x: Int, chimney: Int) {
  <g transform="translate({x} 9)">
    <path class="paint concrete" d="M 4 0 l 1 {-chimney} h 6 l 1 {chimney} z"/>
    <path class="paint roof" d="M -14 0 v -14 l 9 -6 v 6 l 9 -6 v 6 h 10 v 14 z"/>
    for puff in 0..3 {
      <circle class="smoke" cx="8" cy={-chimney - 3} r="5" style.animation-delay="{-puff}s"/>
    }
  </g>
}

pub view Smelter(is_running: Bool) {
  <g class="smelter" class.running={is_running}><Furnace x={66} chimney={36}/></g>
}

view Waterfall() {
  <path class="paint rock" d="M -10 10 L 4 -34 L 18 -52 H 50 L 66 -30 L 82 10 Z"/>
  <path class="paint pool" d="M 25 -52 h 16 l 5 64 h -26 z"/>
  <path class="spill falling" d="M 29 -51 l -2 60 M 37 -46 l 2 56"/>
}

// Marks a place that has nothing but a junction.
pub view Cairn() {
  <path class="paint rock" d="M -20 7 l 7 -12 l 8 3 l 6 -9 l 10 8 l 4 -2 l 6 12 z"/>
}

pub view GlowGradient() {
  <radialGradient id="glow">
    <stop offset="0" stop-color="#ffcf5e" stop-opacity="0.8"/>
    <stop offset="0.5" stop-color="#ffb53e" stop-opacity="0.3"/>
    <stop offset="1" stop-color="#ffb53e" stop-opacity="0"/>
  </radialGradient>
}
