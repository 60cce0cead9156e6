// Where the grid's tiles and corners lie in the picture, in which y points down.
import ../rules/edge { Corner }
import ../rules/hex { Hex }

pub data Point { x: F64 = 0.0, y: F64 = 0.0 }
pub Point is vector

// From a tile's center to one of its corners. It's also the length of a side.
pub const tile_radius = 20.0
const tile_width: F64 = tile_radius * 3.0.sqrt()
const row_height: F64 = tile_radius * 1.5

pub fn center_of(tile: Hex) -> Point {
  Point { x: tile_width * (F64(tile.q) + F64(tile.r) / 2.0), y: row_height * F64(tile.r) }
}

pub fn point_of(corner: Corner) -> Point { center_of(Hex { q: corner.q, r: corner.r }) / 3.0 }

// The tile that a point is in.
pub fn tile_under(point: Point) -> Hex {
  r = (point.y / row_height).round()
  q = (point.x / tile_width - r / 2.0).round()
  guess = Hex { q: q.to_int_clamped(-9999, 9999), r: r.to_int_clamped(-9999, 9999) }
  ([guess] + guess.neighbors()).min_by(tile => (center_of(tile) - point).length()) else guess
}

// The nearest of the likely tiles whose center is within reach, or else the tile under the point.
// The reach stops short of the middle half of the next tile, or that one couldn't be tapped.
pub fn tile_aimed_at(point: Point, likely: [Hex], reach: F64) -> Hex {
  near = likely.filter(tile => (center_of(tile) - point).length() < min(reach, 0.75 * tile_width))
  near.min_by(tile => (center_of(tile) - point).length()) else tile_under(point)
}

pub fn Point.length(self) -> F64 { @x.hypot(@y) }

pub fn Point.toward(self, other: Point, share: F64) -> Point { self + (other - self) * share }

// Turns the point clockwise about the origin.
pub fn Point.rotated(self, degrees: F64) -> Point {
  (sin, cos) = (degrees.to_radians().sin(), degrees.to_radians().cos())
  Point { x: @x * cos - @y * sin, y: @x * sin + @y * cos }
}

// The point as SVG writes one.
pub fn Point.svg(self) -> Text { "{@x.to_fixed(1)} {@y.to_fixed(1)}" }

// A rectangle of the picture.
pub data Frame { low: Point, high: Point }

pub fn Frame.around(points: [Point], margin: F64) -> Frame {
  var low = points[0], high = points[0]
  for point in points {
    low = Point { x: min(low.x, point.x), y: min(low.y, point.y) }
    high = Point { x: max(high.x, point.x), y: max(high.y, point.y) }
  }

  Frame { low: low - Point { x: margin, y: margin }, high: high + Point { x: margin, y: margin } }
}

pub fn Frame.size(self) -> Point { @high - @low }

pub fn Frame.view_box(self) -> Text { "{@low.svg()} {@size().svg()}" }

pub fn Frame.center(self) -> Point { @low.toward(@high, 0.5) }

pub fn Frame.grown(self, scale: F64) -> Frame {
  Frame { low: @center().toward(@low, scale), high: @center().toward(@high, scale) }
}

// Magnifies the view about one point, which stays where it is, and then moves the picture.
pub fn Frame.pinched(self, about: Point, scale: F64, shift: Point) -> Frame {
  Frame {
    low: about.toward(@low, 1.0 / scale) - shift,
    high: about.toward(@high, 1.0 / scale) - shift,
  }
}

pub fn Frame.at_least(self, side: F64) -> Frame {
  @grown(max(1.0, side / max(@size().x, @size().y)))
}

pub fn Frame.holds(self, other: Frame) -> Bool {
  @low.x <= other.low.x
    and @low.y <= other.low.y
    and other.high.x <= @high.x
    and other.high.y <= @high.y
}

// Goes part of the way to another frame, or all of it if what's left is too little to see.
pub fn Frame.toward(self, goal: Frame, share: F64) -> Frame {
  if (goal.low - @low).length() + (goal.high - @high).length() < 0.5 { return goal }
  Frame { low: @low.toward(goal.low, share), high: @high.toward(goal.high, share) }
}

// The point under a pixel, when the frame is shown whole in the middle of a box of pixels.
pub fn Frame.point_at(self, pixel: Point, box: Point) -> Point {
  @center() + (pixel - box / 2.0) * @units_per_pixel(box)
}

pub fn Frame.units_per_pixel(self, box: Point) -> F64 { max(@size().x / box.x, @size().y / box.y) }
