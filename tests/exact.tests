// Compares strokes of any fixed integer nib with the true mark, at any size.

import math { pi }
import random { Rng }
import ../penstroke { Point, Pose, outline }
import ./helpers { nib_of }
import ./model { Pair, drag_covers, exact_winding }

fn plus(a: Pair, b: Pair) -> Pair { (a.0 + b.0, a.1 + b.1) }
fn minus(a: Pair, b: Pair) -> Pair { (a.0 - b.0, a.1 - b.1) }
fn times(a: Pair, factor: Int) -> Pair { (a.0 * factor, a.1 * factor) }

fn random_pair(edit rng: Rng, size: Int) -> Pair {
  (rng.between(-size, size), rng.between(-size, size))
}

// Sides that add up to nothing make a convex polygon, if they're taken in order of their angles.
fn random_polygon(edit rng: Rng) -> List<Pair> {
  size = [2, 9, 1000, 1 << 20][rng.below(4)]
  var sides: List<Pair> = [(rng.between(1, size), 0), (rng.between(-size, size), 1)]
  for _ in 0..rng.below(9) { sides.push(random_pair(edit rng, size)) }
  sides.push((-sides.sum(side => side.0), -sides.sum(side => side.1)))
  sides.retain(side => side != (0, 0))
  sides.sort_by(side => F64(side.1).atan2(F64(side.0)))

  // A shear keeps it convex, and a large one makes it a needle.
  shear = [0, 1, -3, 1 << 20][rng.below(4)]
  var corner = random_pair(edit rng, size), corners = List<Pair>()
  for side in sides {
    corners.push((corner.0, corner.1 + shear * corner.0))
    corner = plus(corner, side)
  }

  corners
}

// Some moves go back to an earlier place, and some go along a side of the nib, or very nearly so.
fn random_route(edit rng: Rng, polygon: [Pair]) -> List<Pair> {
  sizes = [3, 40, 1 << 20, 1 << 48]
  var route: List<Pair> = [random_pair(edit rng, 4 * sizes[rng.below(4)])]
  for index in 0..rng.between(1, 7) {
    corner = rng.below(polygon.size)
    side = minus(polygon[(corner + 1) % polygon.size], polygon[corner])
    along_side = plus(times(side, rng.between(-2, 2)), random_pair(edit rng, rng.below(2)))
    route.push(match rng.below(4) {
      0 => route[rng.below(route.size)]
      1 => plus(route[index], along_side)
      else => plus(route[index], random_pair(edit rng, sizes[rng.below(4)]))
    })
  }

  route
}

fn turned(corner: Pair, quarters: Int) -> Pair {
  (x, y) = corner
  [(x, y), (-y, x), (-x, -y), (y, -x)][quarters]
}

// A spot within a unit or two of a line, and often of one of its ends.
fn spot_near(edit rng: Rng, from: Pair, to: Pair) -> Pair {
  share = [0, rng.below(1000)][rng.below(2)]
  along = (Int(i128(to.0 - from.0) * share / 1000), Int(i128(to.1 - from.1) * share / 1000))
  plus(plus(from, along), random_pair(edit rng, 1))
}

fn eighths(value: F64) -> Int { (8.0 * value).to_int() else panic("the stroke is in range") }

fn expect_exact(edit rng: Rng, result: [List<Point>], held: [Pair], route: [Pair]) {
  expect result.all(contour => contour.all(corner => corner.map(F64.round) == corner))

  // The model counts in eighths, and looks along the outline and wherever the true one could run.
  contours = result.map(contour => contour.map(corner => (eighths(corner.x), eighths(corner.y))))
  (polygon, places) = (held.map(corner => times(corner, 8)), route.map(place => times(place, 8)))
  moves = List.filled_by(places.size - 1, index => (places[index], places[index + 1]))
  var lines = List<(Pair, Pair)>()
  for ring in contours + places.map(place => polygon.map(corner => plus(place, corner))) {
    for index, corner in ring { lines.push((corner, ring[(index + 1) % ring.size])) }
  }

  for (from, to) in moves {
    for corner in polygon { lines.push((plus(from, corner), plus(to, corner))) }
  }

  for (start, end) in lines + lines {
    spot = spot_near(edit rng, start, end)
    is_covered = moves.any(((from, to)) => drag_covers(polygon, minus(to, from), minus(spot, from)))
    expect exact_winding(contours, spot).sign() == if is_covered { 1 } else { 0 }
  }
}

test "any integer nib on any integer route has an exact outline" (seed: u64) {
  var rng = random.new(seed)
  corners = random_polygon(edit rng)
  (quarters, scale) = (rng.below(4), rng.between(1, 3))
  held = corners.map(corner => times(turned(corner, quarters), scale))
  route = random_route(edit rng, held)
  angle = F64(quarters) * pi / 2.0
  poses = route.map(((x, y)) => Pose { x: F64(x), y: F64(y), angle, scale: F64(scale) })
  expect_exact(edit rng, outline(nib_of(corners), poses, 0.1), held, route)
}

fn reaches(limit: Int, held: [Pair], route: [Pair]) -> Bool {
  route.any(place => {
    room = i128(max(limit - max(place.0.abs(), place.1.abs()), 0))
    held.any(((x, y)) => i128(x) * x + i128(y) * y >= room * room)
  })
}

// Floats can't hold every integer, so the model has to follow what the caller could really pass.
fn as_float(value: Int) -> Int { F64(value).to_int() else panic("the value is in range") }

test "however large the integers, an outline is exact or is refused for its reach" (seed: u64) {
  var rng = random.new(seed)
  (limit, corners) = (1 << 52, random_polygon(edit rng))
  extent = corners.map(((x, y)) => max(x.abs(), y.abs())).max() else panic("a nib has corners")

  // The size comes from the position, the scale or both, and is often very near the limit.
  size = [limit, limit / 2, 2 * limit, 32 * limit][rng.below(4)] + rng.between(-40, 40)
  scale = as_float([1, 1, size / extent / 2, size / extent][rng.below(4)])
  held = corners.map(corner => times(corner, scale))
  start = turned((size - scale * extent, 0), rng.below(4))
  route = List.filled_by(rng.between(2, 4), _ => {
    (x, y) = plus(times(start, min(rng.below(4), 1)), random_pair(edit rng, 9 * rng.below(2)))
    (as_float(x), as_float(y))
  })

  poses = route.map(((x, y)) => Pose { x: F64(x), y: F64(y), scale: F64(scale) })
  nib = nib_of(corners)
  result = outline(nib, poses, 0.1) catch refusal {
    // The reach is a float, so one that's just short of the limit may round up to it.
    expect refusal == :too_large and reaches(limit - 1, held, route)
    return
  }

  expect_exact(edit rng, result, held, route)
  expect not reaches(limit, held, route)
}
