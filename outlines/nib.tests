import math { tau }
import ../tests/figures { ellipse }
import ../tests/helpers { nib_of, points, two_by_two }

test "a counterclockwise polygon is kept as it is" {
  expect nib_of(two_by_two).corners == points(two_by_two)
}

test "a clockwise polygon is reversed, and keeps its first corner" {
  expect nib_of([(0, 0), (0, 2), (2, 2), (2, 0)]).corners == points(two_by_two)
}

test "repeated corners are dropped" {
  expect nib_of([(0, 0), (2, 0), (2, 0), (2, 2), (0, 2), (0, 0)]).corners == points(two_by_two)
}

test "a circle may end a rounding error away from where it began" {
  angles = List.filled_by(13, index => F64(index) * tau / 12.0)
  expect Nib(angles.map(angle => vec2(angle.cos(), angle.sin()))).corners.size == 12
}

test "a corner on a straight side is allowed, even if rounding dents it" {
  along = F64(each(1..10)) / 10.0
  corners = [vec2(0.0, 0.0), vec2(0.3 * along, 0.7 * along), vec2(0.3, 0.7), vec2(-1.0, 1.0)]
  expect Nib(corners).corners == corners
}

test "a slight dent in a level side doesn't count as another lap" {
  dent = 4.0 * F64.epsilon()
  var corners = points([(0, 0), (1, 0), (2, 0), (2, 1), (1, 1), (0, 1)])
  if each(true, false) { corners[1].y += dent } else { corners[4].y -= dent }
  expect Nib(corners).corners == corners
}

test "a side may have many corners that lost a few bits when the nib was centered" {
  var corners = List<Point>()
  (shape, heading, center) = (points(two_by_two), direction(F64(each(1..20))), vec2(30.0, 30.0))
  for index, from in shape {
    to = shape[(index + 1) % shape.size]
    corners.append(List.filled_by(100, step => from.mix(to, F64(step) / 100.0)))
  }

  expect Nib(corners.map(corner => corner.rotate(heading) + center - center)).corners.size == 400
}

test "a thin nib has an area, however many corners it has" {
  expect Nib(ellipse(10_000, 1.0, 1e-12)) succeeds
}

test "a corner on a straight side may be next to a sharp tip" {
  (tip, heel) = (vec2(0.3, 0.7), vec2(0.0, 1e-6))
  expect Nib([vec2(0.0, 0.0), tip, tip.mix(heel, F64(each(1..10)) * 1e-11), heel]) succeeds
}

test "a deep notch isn't convex, even if its point is two corners that nearly coincide" {
  notch = [vec2(0.5 + 2e-15, 0.5), vec2(0.5, 0.5)]
  expect Nib(points([(0, 1), (0, 0), (1, 0), (1, 1)]) + notch) fails :not_convex
}

test "a nib may be very large, very small or very thin" {
  (width, height) = each((1e300, 1e300), (1e-300, 1e-300), (1.0, 1e-12))
  corners = [vec2(0.0, 0.0), vec2(width, 0.0), vec2(width, height), vec2(0.0, height)]
  expect Nib(corners).corners == corners
}

expect nib_of([]) fails :no_area
expect nib_of([(1, 1)]) fails :no_area
expect nib_of([(0, 0), (0, 0), (0, 0)]) fails :no_area
expect nib_of([(0, 0), (3, 1)]) fails :no_area
expect nib_of([(0, 0), (1, 1), (5, 5)]) fails :no_area
expect Nib([vec2(0.0, 0.0), vec2(1.0, F64.nan()), vec2(0.0, 1.0)]) fails :corner_not_finite(1)

test "a dent, a bow tie, a star, a spike, a slit and a double loop aren't convex" {
  expect nib_of([(0, 0), (4, 0), (1, 1), (0, 4)]) fails :not_convex
  expect nib_of([(0, 0), (2, 2), (2, 0), (0, 2)]) fails :not_convex
  expect nib_of([(0, 10), (-6, -8), (10, 3), (-10, 3), (6, -8)]) fails :not_convex
  expect nib_of([(0, 0), (4, 0), (2, 0), (2, 2), (0, 2)]) fails :not_convex
  expect nib_of([(0, 0), (2, 0), (1, 1), (2, 0), (2, 2), (0, 2)]) fails :not_convex
  expect nib_of(two_by_two + two_by_two) fails :not_convex
}

type Small = Int where 0 <= it <= 3
type FewCorners = List<(Small, Small)> where it.size <= 6

test "no corner of an accepted nib is outside any of its sides" (pairs: FewCorners) {
  nib = nib_of(pairs.map(((x, y)) => (Int(x), Int(y)))) catch _ { return }
  for index, from in nib.corners {
    to = nib.corners[(index + 1) % nib.corners.size]
    expect nib.corners.all(corner => (to - from).cross(corner - from) >= 0.0)
  }
}

// With the corners all different, it can't go around twice.
fn is_plainly_convex(corners: [Point]) -> Bool {
  var ring = copy corners, sides = List<F64>()
  ring.dedup()
  if ring.size > 1 and ring.last() == ring.first() { _ = ring.pop() }
  for index, from in ring {
    for corner in ring {
      sides.push((ring[(index + 1) % ring.size] - from).cross(corner - from))
    }
  }

  sides.any(side => side > 0.0) != sides.any(side => side < 0.0)
    and ring.all(corner => ring.count(other => other == corner) == 1)
}

test "five corners on a board of 3 by 3 are accepted just when they're convex" {
  for number in 0..9.pow(5) {
    cells = List.filled_by(5, place => number / 9.pow(place) % 9)
    corners = points(cells.map(cell => (cell % 3, cell / 3)))

    // Tenths are rounded, and get the allowance that integers don't.
    for unit in [1.0, 0.1] {
      scaled = corners.map(corner => (corner + vec2(1.0, 5.0)) * unit)
      expect (Nib(scaled) succeeds) == is_plainly_convex(corners)
    }
  }
}

test "integer corners are taken exactly, however large the nib" {
  far = 1 << 51
  needle = points([(0, 0), (far - 1, far - 2), (far, far - 1)])
  chipped = points([(0, 0), (far, 0), (far, 1), (0, far)])
  expect Nib(needle).corners == needle and Nib(chipped).corners == chipped
  expect nib_of([(0, 0), (far / 2, 1), (far, 0), (0, far)]) fails :not_convex
}

test "a nib's radius is from its origin, and its thickness is its area over twice that" {
  nib = nib_of([(1, 0), (3, 0), (3, 4), (1, 4)])
  expect nib.radius() == 5.0 and nib.thickness().is_near(0.8, 1e-15)
}

test "a pose scales and turns the nib about its origin, and then moves it" {
  pose = Pose { x: 10.0, y: 20.0, angle: pi / 2.0, scale: 3.0 }
  expect nib_of(two_by_two).at(pose) == points([(10, 20), (10, 26), (4, 26), (4, 20)])
}

test "right angles are exact" {
  quarters = each(-8..=8)
  expected = points([(1, 0), (0, 1), (-1, 0), (0, -1)])[quarters.floor_mod(4)]
  expect direction(F64(90 * quarters).to_radians()) == expected
}

expect (direction(pi / 6.0) - vec2(0.75.sqrt(), 0.5)).length() < 1e-15
