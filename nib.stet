// The pen's tip, and the poses that it can take.

import math { pi, tau }
import vectors { Vec2, vec2 }

pub type Point = Vec2<F64>

// Where the nib is and how it's held. The nib is scaled and turned about its own (0, 0), which is
// then put at (x, y). The angle is in radians, from the x axis toward the y axis.
pub data Pose { x: F64, y: F64, angle: F64 = 0.0, scale: F64 = 1.0 }

// A convex polygon. Its corners run counterclockwise when y points up.
pub type Nib { pub readonly corners: List<Point> } where corners.size >= 3

pub type NibError =
  | corner_not_finite(Int)  // This holds the corner's index.
  | no_area
  | not_convex

NibError is Shown {
  fn text(self) -> Text {
    match self {
      :corner_not_finite(index) => "the nib's corner {index} isn't finite"
      :no_area => "the nib has no area"
      :not_convex => "the nib isn't convex"
    }
  }
}

// How far rounding may have moved a corner of a nib whose coordinates are all below 1. Without this
// allowance, a corner that's meant to be on a straight side could be refused as a dent.
const rounding_error = 4.0 * F64.epsilon()

// Makes a nib from the corners of a convex polygon, listed in either direction. A corner that
// repeats the one before it is dropped, as is a last corner that repeats the first.
pub fn Nib.new(corners: [Point]) -> Nib fails NibError {
  if corners.find_where(corner => not corner.is_finite()) is some(index) {
    fail :corner_not_finite(index)
  }

  // The shape is judged at a standard size, where products neither overflow nor vanish.
  largest = corners.map(corner => corner.max_abs_component()).max() else fail :no_area
  (_, exponent) = largest.frexp()
  shrunk = corners.map(corner => corner.map(value => value.ldexp(-exponent)))
  distinct = distinct_indexes(shrunk)
  var kept = distinct.map(index => corners[index]), shape = distinct.map(index => shrunk[index])
  bends = bends_of(shape)
  if bends.all(bend => bend.is_straight()) { fail :no_area }

  if bends.sum(bend => bend.angle()) < 0.0 {
    kept[1..].reverse()
    shape[1..].reverse()
  }

  if not is_convex(bends_of(shape)) { fail :not_convex }
  Nib { corners: kept }
}

fn distinct_indexes(points: [Point]) -> List<Int> {
  var indexes = List<Int>()
  for index, point in points {
    if indexes.last() is some(last) and is_same_place(points[last], point) { continue }
    indexes.push(index)
  }

  while indexes.size > 1 and is_same_place(points[indexes[indexes.size - 1]], points[0]) {
    _ = indexes.pop()
  }

  indexes
}

fn is_same_place(a: Point, b: Point) -> Bool { (a - b).max_abs_component() <= rounding_error }

// The two sides that meet at a corner.
data Bend { arriving: Point, leaving: Point }

fn bends_of(shape: [Point]) -> List<Bend> {
  List.filled_by(shape.size, index => Bend {
    arriving: shape[index] - shape[(index + shape.size - 1) % shape.size],
    leaving: shape[(index + 1) % shape.size] - shape[index],
  })
}

fn Bend.angle(self) -> F64 { @arriving.cross(@leaving).atan2(@arriving.dot(@leaving)) }

// Whether the two sides lie on one line, even if the second doubles back.
fn Bend.is_straight(self) -> Bool {
  @arriving.cross(@leaving).abs() <= rounding_error * (@arriving.length() + @leaving.length())
}

// A star turns left at every corner too, but goes around more than once.
fn is_convex(bends: [Bend]) -> Bool {
  bends.all(bend => bend.angle() > 0.0 or (bend.is_straight() and bend.angle() > -pi / 2.0))
    and (bends.sum(bend => bend.angle()) / tau).round() == 1.0
}

// The distance from the nib's origin to its farthest corner.
pub fn Nib.radius(self) -> F64 {
  @corners.map(corner => corner.x.hypot(corner.y)).max() else panic("a nib has corners")
}

// The nib is at least this wide in every direction, since it's no longer than twice its radius.
pub fn Nib.thickness(self) -> F64 {
  radius = @radius()
  spokes = @corners.map(corner => corner / radius - @corners[0] / radius)
  var area = 0.0
  for index in 1..spokes.size { area += spokes[index - 1].cross(spokes[index]) / 2.0 }
  area / 2.0 * radius
}

// Returns the nib's corners in a pose.
pub fn Nib.at(self, pose: Pose) -> List<Point> {
  heading = direction(pose.angle)
  @corners.map(corner => (corner * pose.scale).rotate(heading) + vec2(pose.x, pose.y))
}

// Returns the unit vector at an angle. No float is exactly a quarter turn, so a multiple of the
// nearest one is taken for it, which keeps an integer nib's corners on integers.
pub fn direction(angle: F64) -> Point {
  quarters = (angle / (pi / 2.0)).round()
  if quarters * (pi / 2.0) != angle { return vec2(angle.cos_full_range(), angle.sin_full_range()) }

  quadrant = quarters.floor_mod(4.0)
  if quadrant == 0.0 { return vec2(1.0, 0.0) }
  if quadrant == 1.0 { return vec2(0.0, 1.0) }
  if quadrant == 2.0 { vec2(-1.0, 0.0) } else { vec2(0.0, -1.0) }
}
