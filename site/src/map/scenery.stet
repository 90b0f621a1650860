// The landscape behind the network. It has its own <svg>, so that the browser needn't paint it
// again whenever something moves in front.
import ../rules/valley { Place }
import ./layout { Point, height, scatter, width }

const river = "M 172 232 C 165 290 215 320 205 375 S 255 440 290 490 S 330 570 430 572"
  + " S 600 540 665 585 S 690 670 745 712"

const stream = "M 1128 312 C 1140 360 1185 370 1170 420 S 1180 480 1215 490"

const reservoir =
  "M 132 208 C 80 214 22 204 30 188 S 90 180 110 168 S 215 160 232 174" + " S 222 198 216 208 Z"

const sea = "M 630 750 C 690 715 720 690 790 684 S 900 700 970 684 S 1090 680 1140 660"
  + " S 1190 610 1210 600 V 750 Z"

pub view Scenery() {
  <svg class="scenery" viewBox="0 0 {width} {height}" aria-hidden="true">
    <Sky/>
    <path class="paint peaks far" d={mountains(base: 112.0, rise: 72.0, seed: 40)}/>
    <path class="paint peaks" d={mountains(base: 140.0, rise: 62.0, seed: 77)}/>
    for row in 0..7 {
      <path class="paint hill" style.--nearness="{row * 16}%" d={ridge(row)}/>
      <path class="slope" d={ridge(row)} fill="url(#slope)"/>
    }
    for i, corner in [Point(385.0, 660.0), Point(70.0, 570.0), Point(535.0, 425.0)] key i {
      <Fields corner={corner}/>
    }
    <path class="paint river" d={river}/>
    <path class="paint river narrow" d={stream}/>
    <path class="paint water" d={reservoir}/>
    <path class="paint water" d={sea}/>
    <path
      class="ripples"
      d="M 70 192 h 26 m 34 -14 h 30 m 14 10 h 22 M 800 712 h 30 m 60 12 h 40 m 130 -18 h 34 m 50 -14 h 26 m -30 32 h 36"
    />
    <path
      class="paint boat"
      d="M 985 716 h 26 l -5 6 h -17 z M 998 714 v -20 l 11 20 z m -2 0 v -15 l -8 15 z"
    />
    <path class="paint pines" d={woods(seed: 1000, tree: pine)}/>
    <path class="paint oaks" d={woods(seed: 5200, tree: oak)}/>
  </svg>
}

view Sky() {
  <defs>
    <linearGradient id="sky" x2="0" y2="1">
      <stop class="zenith" offset="0"/>
      <stop class="horizon" offset="0.6"/>
    </linearGradient>
    <linearGradient id="slope" x2="0" y2="1">
      <stop class="horizon" offset="0" stop-opacity="0.2"/>
      <stop class="horizon" offset="0.5" stop-opacity="0"/>
    </linearGradient>
  </defs>
  <rect width={width} height="200" fill="url(#sky)"/>
  <g class="stars">
    for i in 0..70 {
      <circle
        cx={scatter(i + 300) * width}
        cy={scatter(i + 400) * 100.0}
        r={0.4 + scatter(i + 500)}
      />
    }
  </g>
  <circle class="sun" cx="590" cy="36" r="20"/>
}

fn mountains(base: F64, rise: F64, seed: Int) -> Text {
  var path = "M -80 240"
  for i in 0..24 {
    lift = (if i % 2 == 0 { 0.5 } else { 0.0 }) + 0.5 * scatter(seed + i)
    peak = Point(F64(i - 1) * 56.0 + 24.0 * scatter(seed - i), base - rise * lift)
    path.add(" L {peak.svg()}")
  }

  "{path} V 240 Z"
}

// One band of rolling hills, which reaches down behind the next.
fn ridge(row: Int) -> Text {
  (level, phase) = (146.0 + 86.0 * F64(row), 2.3 * F64(row))
  swell = if row == 0 { 11.0 } else { 25.0 }
  var path = "M 0 {level + 150.0}"
  for step in 0..=80 {
    x = width * F64(step) / 80.0
    y = level + swell * ((x / 125.0 + phase).sin() + 0.4 * (x / 61.0 + 1.7 * phase).sin())
    path.add(" L {Point(x, y).svg()}")
  }

  "{path} V {level + 150.0} Z"
}

view Fields(corner: Point) {
  <g transform="translate({corner.svg()}) skewX(-35) rotate(-4)">
    for i in 0..6 {
      <rect
        class="paint field"
        style.--ripeness="{i * 37 % 100}%"
        x={i % 3 * 42}
        y={i / 3 * 19}
        width="39"
        height="16"
        rx="3"
      />
    }
  </g>
}

// Clumps of trees, which keep clear of the places and the water.
fn woods(seed: Int, tree: fn(Point) -> Text) -> Text {
  var path = ""
  for clump, middle in clumps {
    for i in 0..7 {
      at = seed + clump * 31 + i * 2
      foot = middle.moved(110.0 * (scatter(at) - 0.5), 40.0 * (scatter(at + 1) - 0.5))
      if Place.all.all(place => layout.position(place).distance(foot) > 70.0) {
        path.add(tree(foot))
      }
    }
  }

  path
}

const clumps: List<Point> = [
  Point(50.0, 285.0), Point(45.0, 360.0), Point(310.0, 170.0), Point(440.0, 290.0),
  Point(565.0, 225.0), Point(700.0, 280.0), Point(820.0, 205.0), Point(1130.0, 190.0),
  Point(960.0, 355.0), Point(820.0, 415.0), Point(1085.0, 450.0), Point(185.0, 520.0),
  Point(70.0, 690.0), Point(165.0, 720.0), Point(540.0, 728.0), Point(960.0, 560.0),
]

fn pine(foot: Point) -> Text {
  "M {foot.svg()} h -1 v -3 h -6 l 4 -7 h -2 l 5 -10 l 5 10 h -2 l 4 7 h -6 v 3 z "
}

fn oak(foot: Point) -> Text { "M {foot.svg()} h -1 v -4 a 7 6 0 1 1 2 0 v 4 z " }
