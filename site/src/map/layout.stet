// Where things are in the picture. No route runs straight up it, where a sag couldn't be seen.
import ../rules/valley { Place }

pub const width = 1200.0
pub const height = 740.0

pub data Point { x: F64, y: F64 }

pub fn Point.new(x: F64, y: F64) -> Point { Point { x, y } }
pub fn Point.moved(self, dx: F64, dy: F64) -> Point { Point(@x + dx, @y + dy) }
pub fn Point.distance(self, other: Point) -> F64 { (other.x - @x).hypot(other.y - @y) }

pub fn Point.toward(self, other: Point, share: F64) -> Point {
  @moved((other.x - @x) * share, (other.y - @y) * share)
}

// The point as it's written in a path or a transform.
pub fn Point.svg(self) -> Text { "{@x.to_fixed(1)} {@y.to_fixed(1)}" }

pub table position(place: Place) -> Point {
  :heron_dam  => Point(175.0, 222.0)
  :high_fold  => Point(430.0, 196.0)
  :raven_pass => Point(690.0, 180.0)
  :gale_moor  => Point(950.0, 172.0)
  :alderby    => Point(305.0, 350.0)
  :millbeck   => Point(560.0, 335.0)
  :slatewell  => Point(825.0, 322.0)
  :far_falls  => Point(1095.0, 305.0)
  :thornby    => Point(85.0, 470.0)
  :kingsmead  => Point(425.0, 488.0)
  :crossways  => Point(695.0, 470.0)
  :blackseam  => Point(960.0, 460.0)
  :sunny_bank => Point(250.0, 630.0)
  :barley_end => Point(565.0, 645.0)
  :saltmouth  => Point(835.0, 615.0)
  :gull_point => Point(1095.0, 595.0)
}

// A number from 0 to 1 that looks random, but is always the same for the same seed.
pub fn scatter(seed: Int) -> F64 { ((F64(seed) * 12.9898).sin() * 43758.5453).floor_mod(1.0) }
