// Slow, plain versions of the spec's rules. They share no code with the package.

import vectors { vec2 }
import ../geometry/grid { Point }
import ../outlines/nib { Pose }

pub type Pair = (Int, Int)

// Whether a spot is to the left of a line. A spot on the line counts as being a hair to the right
// of where it is, and far less than that above it.
fn is_left(start: Pair, direction: Pair, spot: Pair) -> Bool {
  (dx, dy) = direction
  side = i128(dx) * (spot.1 - start.1) - i128(dy) * (spot.0 - start.0)
  if side != 0 { side > 0 } else if dy != 0 { dy < 0 } else { dx > 0 }
}

pub fn exact_winding(contours: [List<Pair>], spot: Pair) -> Int {
  var count = 0
  for contour in contours {
    for index, from in contour {
      to = contour[(index + 1) % contour.size]
      is_on_left = is_left(from, (to.0 - from.0, to.1 - from.1), spot)
      if from.1 <= spot.1 < to.1 and is_on_left { count += 1 }
      if to.1 <= spot.1 < from.1 and not is_on_left { count -= 1 }
    }
  }

  count
}

// Whether a convex polygon that's dragged from (0, 0) to `move` ever has the spot strictly inside.
// The polygon runs counterclockwise. The spot is missed exactly if some line parts them, and one
// that's parallel to a side or to the move will do.
pub fn drag_covers(polygon: [Pair], move: Pair, spot: Pair) -> Bool {
  both_ends = polygon + polygon.map(((x, y)) => (x + move.0, y + move.1))
  var directions = List.filled_by(polygon.size, index => {
    next = polygon[(index + 1) % polygon.size]
    (next.0 - polygon[index].0, next.1 - polygon[index].1)
  })

  if move != (0, 0) { directions.push(move) }
  directions.all(direction => {
    sides = both_ends.map(corner => is_left(corner, direction, spot))
    sides.has(true) and sides.has(false)
  })
}

// The nib's corners, part of the way from one pose to another.
pub fn corners_between(corners: [Point], from: Pose, to: Pose, time: F64) -> List<Point> {
  angle = from.angle + (to.angle - from.angle) * time
  scale = from.scale + (to.scale - from.scale) * time
  (cos, sin) = (angle.cos(), angle.sin())
  corners.map(
    corner => vec2(
      from.x + (to.x - from.x) * time + scale * (corner.x * cos - corner.y * sin),
      from.y + (to.y - from.y) * time + scale * (corner.x * sin + corner.y * cos),
    )
  )
}

pub fn distance_to_border(polygon: [Point], spot: Point) -> F64 {
  var nearest = F64.infinity()
  for index, from in polygon {
    side = polygon[(index + 1) % polygon.size] - from
    along = if side == vec2(0.0, 0.0) { 0.0 } else { (spot - from).dot(side) / side.dot(side) }
    nearest = min(nearest, (from + side * along.clamp(0.0, 1.0) - spot).length())
  }

  nearest
}

fn is_inside(convex: [Point], spot: Point) -> Bool {
  for index, from in convex {
    if (convex[(index + 1) % convex.size] - from).cross(spot - from) <= 0.0 { return false }
  }

  true
}

// No point of the nib is faster than this, if the move takes a time of 1.
fn top_speed(corners: [Point], from: Pose, to: Pose) -> F64 {
  radius = corners.map(corner => corner.length()).max() else panic("a nib has corners")
  vec2(to.x - from.x, to.y - from.y).length()
    + radius * (to.scale - from.scale).abs()
    + radius * max(from.scale, to.scale) * (to.angle - from.angle).abs()
}

// Whether the nib is seen within `distance` of the spot on its way. It skips the times when the nib
// couldn't have come that near yet, and may miss a pass that's within 5% of `distance`.
pub fn passes_within(corners: [Point], from: Pose, to: Pose, spot: Point, distance: F64) -> Bool {
  speed = top_speed(corners, from, to)
  var time = 0.0
  loop {
    polygon = corners_between(corners, from, to, time)
    gap = distance_to_border(polygon, spot)
    if gap <= distance or is_inside(polygon, spot) { return true }
    if time == 1.0 { return false }
    time = min(time + (gap - 0.95 * distance) / speed, 1.0)
  }
}

// Whether the nib is seen to cover all that's within `depth` of the spot. It may do that at one
// moment, or a side may pass right over that disk, as a thin nib's has to.
pub fn buries(corners: [Point], from: Pose, to: Pose, spot: Point, depth: F64) -> Bool {
  speed = top_speed(corners, from, to)

  // For each side, whether the disk has been wholly to its left, and wholly to its right, since
  // the disk was last near one of its ends.
  var seen = List.filled(corners.size, (false, false)), time = 0.0
  loop {
    polygon = corners_between(corners, from, to, time)
    gap = distance_to_border(polygon, spot)
    if gap > depth and is_inside(polygon, spot) { return true }
    for index, start in polygon {
      side = polygon[(index + 1) % polygon.size] - start
      length = side.length()
      (along, left) = (side.dot(spot - start) / length, side.cross(spot - start) / length)
      is_abreast = gap < 4.0 * depth and 1.5 * depth < along < length - 1.5 * depth
      (was_left, was_right) = seen[index]
      seen[index] =
        (is_abreast and (was_left or left > depth), is_abreast and (was_right or left < -depth))
    }

    if seen.has((true, true)) { return true }
    if time == 1.0 { return false }
    time = min(time + max(gap - 3.9 * depth, 0.1 * depth) / speed, 1.0)
  }
}

// This is 1 if the way from `a` to `b` to `c` turns left, and -1 if it turns right.
pub fn turn(a: Pair, b: Pair, c: Pair) -> i128 {
  (i128(b.0 - a.0) * (c.1 - a.1) - i128(b.1 - a.1) * (c.0 - a.0)).sign()
}

pub type Segment = (Pair, Pair)

pub fn segments_of(contour: [Pair]) -> List<Segment> {
  List.filled_by(contour.size, index => (contour[index], contour[(index + 1) % contour.size]))
}

// Whether each segment has its ends on opposite sides of the other.
pub fn do_cross(one: Segment, other: Segment) -> Bool {
  ((a, b), (c, d)) = (one, other)
  turn(a, b, c) * turn(a, b, d) < 0 and turn(c, d, a) * turn(c, d, b) < 0
}

// Whether some point of a segment is within `distance` of the spot, in both x and y.
pub fn comes_within(segment: Segment, spot: Pair, distance: Int) -> Bool {
  (a, b) = segment
  turns = [(-1, -1), (1, -1), (1, 1), (-1, 1)].map(
    ((x, y)) => turn(a, b, (spot.0 + x * distance, spot.1 + y * distance))
  )

  min(a.0, b.0) - distance <= spot.0 <= max(a.0, b.0) + distance
    and min(a.1, b.1) - distance <= spot.1 <= max(a.1, b.1) + distance
    and turns.sum().abs() < 4
}
