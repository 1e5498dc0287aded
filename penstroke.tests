import math { pi }
import vectors { vec2 }
import ./tests/figures { ellipse, winding_at }
import ./tests/helpers { bar, nib_of, points }
import ./tests/model { Pair, drag_covers }

const chisel: List<Pair> = [(-3, -1), (3, -1), (3, 1), (-3, 1)]

// There's a sharp one, one that's away from its origin, and one with a corner on a straight side.
const shapes: List<List<Pair>> = [
  chisel,
  [(0, 0), (5, 4), (4, 4)],
  [(2, 1), (4, 2), (4, 4), (2, 5), (1, 3)],
  [(-1, -1), (0, -1), (1, -1), (1, 1), (-1, 1)],
  [(0, -2), (2, 0), (0, 2), (-2, 0)],
]

type ShapeIndex = Int where 0 <= it <= 4
type Place = Int where -4 <= it <= 4
type Route = List<(Place, Place)> where 1 <= it.size <= 7

fn at(x: Int, y: Int) -> Pose { Pose { x: F64(x), y: F64(y) } }

fn has_corners(contours: [List<Point>], corners: [Pair]) -> Bool {
  contours is [contour]
    and contour.size == corners.size
    and points(corners).all(corner => contour.has(corner))
}

expect outline(nib_of(chisel), [], 0.1) == []

test "a stroke that never moves or changes returns the nib itself" {
  nib = Nib([vec2(0.1, 0.0), vec2(70.3, 1e-7), vec2(0.2, 0.9)])
  count = each(1, 2, 9)
  expect outline(nib, List.filled(count, at(0, 0)), 0.1) == [nib.corners]

  held = Pose { x: 3.3, y: -1e6, angle: 0.4, scale: 1.7 }
  expect outline(nib, List.filled(count, held), 0.1) == [nib.at(held)]
}

test "with integer positions and a fixed nib, the outline is exact" (
  shape: ShapeIndex,
  route: Route,
) {
  contours = outline(nib_of(shapes[shape]), route.map(((x, y)) => at(x, y)), 0.1)
  expect contours.all(contour => contour.all(corner => corner.map(F64.round) == corner))

  // The model counts in 1024ths. These spots are on no line through two nearby integer points.
  polygon = shapes[shape].map(((x, y)) => (1024 * x, 1024 * y))
  for cell in 0..34 * 34 {
    spot = (512 * (cell % 34 - 15) + 1, 512 * (cell / 34 - 15) + 37)
    is_covered = List
      .filled_by(route.size, index => {
        (from, to) = (route[max(index - 1, 0)], route[index])
        move = (1024 * (to.0 - from.0), 1024 * (to.1 - from.1))
        drag_covers(polygon, move, (spot.0 - 1024 * from.0, spot.1 - 1024 * from.1))
      })
      .has(true)

    expect winding_at(contours, vec2(F64(spot.0), F64(spot.1)) / 1024.0).sign()
      == if is_covered { 1 } else { 0 }
  }
}

test "the outline is still exact at 15 digits" {
  far = 4_000_000_000_000_001
  corners = [(-3, -1), (3, -1), (far + 3, 6), (far + 3, 8), (far - 3, 8), (-3, 1)]
  expect has_corners(outline(nib_of(chisel), [at(0, 0), at(far, 7)], 0.1), corners)
}

test "a stroke that floats can't hold exactly is refused as too large" {
  (nib, origin) = (nib_of(chisel), at(0, 0))
  expect outline(nib, [origin, Pose { x: 5e15, y: 0.0 }], 0.1) fails :too_large
  expect outline(nib, [origin, Pose { x: 0.0, y: -5e15 }], 0.1) fails :too_large
  expect outline(nib, [origin, Pose { x: 5e15, y: 0.0, angle: 1.0 }], 10_000.0) fails :too_large
  expect outline(nib, [Pose { x: 1e16, y: 0.0 }], 0.1) fails :too_large
  expect outline(nib, [Pose { ..origin, scale: 2e15 }], 0.1) fails :too_large
}

test "a stroke is exact up to a reach of 2^52, and is refused from there" {
  (nib, far) = (nib_of([(0, 0), (4, 0), (0, 3)]), 4_503_599_627_370_491)
  corners = [(0, 3), (0, 0), (far + 4, 0), (far, 3)]
  expect has_corners(outline(nib, [at(0, 0), at(far, 0)], 0.1), corners)
  expect outline(nib, [at(0, 0), at(far + 1, 0)], 0.1) fails :too_large
}

test "a reach that rounds up to 2^52 is too large" {
  // The radius is 2.83, and floats of this size are half a unit apart.
  nib = nib_of([(0, 0), (2, 1), (2, 2)])
  expect outline(nib, [at(0, 0), at((1 << 52) - 3, 0)], 0.1) fails :too_large
}

test "a corner at 2^52 makes a stroke too large, even if the nib drops it as a repeat" {
  (limit, short, past) = (1 << 52, each(2..12), each(0..12))
  corners = [(0, 0), (limit - short, 0), (limit + past, 1), (0, limit / 4)]
  nib = nib_of(each(corners, corners.reversed()))
  expect outline(nib, [at(0, 0), at(0, each(0, 1))], 0.1) fails :too_large
}

test "a bad tolerance or pose is reported before a stroke's size" {
  (nib, far) = (nib_of(chisel), Pose { x: 5e15, y: 0.0 })
  expect outline(nib, [far, Pose { ..at(0, 0), scale: -1.0 }], 0.1) fails :negative_scale(1)
  expect outline(nib, [far, Pose { ..far, y: F64.nan() }], 0.1) fails :pose_not_finite(1)
  expect outline(nib, [far], 0.0) fails :invalid_tolerance
}

test "a huge nib may be scaled down, or have no poses" {
  nib = Nib(points(chisel).map(corner => corner * 1.0.ldexp(60)))
  expect outline(nib, [Pose { ..at(0, 0), scale: 1.0.ldexp(-60) }], 0.1) == [points(chisel)]
  expect outline(nib, [], 0.1) == []
}

test "a nib that's fixed at a right angle and a whole scale is exact too" {
  start = Pose { x: 0.0, y: 0.0, angle: pi / 2.0, scale: 2.0 }
  contours = outline(nib_of(chisel), [start, Pose { ..start, x: 10.0 }], 0.1)
  expect has_corners(contours, [(-2, -6), (12, -6), (12, 6), (-2, 6)])
}

test "a loop keeps its hole, and retracing it cuts no other" {
  ring: List<Pose> = [at(0, 0), at(20, 0), at(20, 20), at(0, 20), at(0, 0)]
  contours = outline(nib_of(chisel), each(ring, ring + ring, ring + ring.reversed()), 0.1)
  expect winding_at(contours, vec2(10.5, 10.5)) == 0
  expect points([(10, 0), (20, 10), (10, 20), (0, 10)]).all(spot => winding_at(contours, spot) > 0)
}

test "a stroke can taper to a point" {
  contours = outline(nib_of(chisel), [at(0, 0), Pose { x: 20.0, y: 0.0, scale: 0.0 }], 0.1)
  expect has_corners(contours, [(-3, -1), (3, -1), (20, 0), (3, 1), (-3, 1)])
}

test "a nib that swells in place leaves its largest size" {
  poses = [1.0, 3.0, 2.0].map(scale => Pose { x: 0.0, y: 0.0, scale })
  expect has_corners(outline(nib_of(chisel), poses, 0.1), [(-9, -3), (9, -3), (9, 3), (-9, 3)])
}

test "a nib of no size leaves no mark" {
  poses = [at(0, 0), at(5, 0), at(5, 5)].map(pose => Pose { ..pose, scale: 0.0 })
  expect outline(nib_of(chisel), poses, 0.1) == []
}

test "a nib that rounding would flatten is refused" {
  (hair, long) = (bar(1.0, 1e-12), [at(0, 0), at(10_000, 0)])
  expect outline(hair, long, each(1e-9, 0.1, 50.0)) fails :nib_too_thin(0)
  expect outline(bar(1e-13, 1e-13), long, 0.1) fails :nib_too_thin(0)
  expect outline(hair, [Pose { ..long[0], scale: 100.0 }, long[1]], 0.1) fails :nib_too_thin(1)
  expect winding_at(outline(hair, [at(0, 0), at(10, 0)], 0.1), vec2(5.0, 5e-13)) == 1
}

test "a still nib that rounding flattens is refused" {
  (hair, count) = (bar(1.0, 1e-12), each(1, 3))
  expect outline(hair, List.filled(count, at(100_000, 100_000)), 0.1) fails :nib_too_thin(0)
  expect outline(hair, List.filled(count, at(0, 0)), 0.1) == [hair.corners]

  // With no larger pose, this isn't the end of a taper.
  expect outline(hair, [Pose { ..at(5, 7), scale: 1e-30 }], 0.1) fails :nib_too_thin(0)
}

test "a still nib that rounding turns inside out is refused" {
  sliver = Nib([vec2(0.0, 0.0), vec2(1.0, 0.0), vec2(0.5, 1e-12)])
  expect outline(sliver, [Pose { ..at(100_000, 100_000), angle: 0.5 }], 0.1) fails :nib_too_thin(0)
}

test "a still nib that rounding twists into a figure of eight is refused" {
  // Floats are half a unit apart here. The loop that runs clockwise is slightly the smaller.
  kite = Nib([vec2(0.0, 0.0), vec2(16.0, 0.79), vec2(20.0, 1.0), vec2(5.0, 0.26)])
  expect outline(kite, [Pose { x: 3e15, y: 3e15 }], 0.1) fails :nib_too_thin(0)
}

test "a still nib is returned if floats can show it, however thin it is or far away" {
  far = 4_000_000_000_000_000
  expect outline(nib_of(chisel), [at(far, 0)], 0.1)
    == [points([(far - 3, -1), (far + 3, -1), (far + 3, 1), (far - 3, 1)])]

  needle = nib_of([(0, 0), (far / 2 - 1, far / 2 - 2), (far / 2, far / 2 - 1)])
  expect outline(needle, [at(0, 0)], 0.1) == [needle.corners]

  // Near the x axis, floats have far more room in y than the grid does.
  (hair, pose) = (bar(1.0, 1e-12), Pose { ..at(100_000, 0), scale: each(1.0, 1e-6) })
  expect outline(hair, [pose], 0.1) == [hair.at(pose)]
}

test "a still nib at a scale of 0 returns its corners, all at one point" {
  pose = Pose { ..at(5, 7), scale: each(0.0, -0.0) }
  expect outline(nib_of(chisel), [pose], 0.1) == [points([(5, 7), (5, 7), (5, 7), (5, 7)])]
}

test "a taper may end a rounding error away from a point" {
  tip = Pose { ..at(20, 0), scale: pi.sin() }
  contours = outline(nib_of(chisel), [at(0, 0), tip], each(0.1, 1e-30))
  expect has_corners(contours, [(-3, -1), (3, -1), (20, 0), (3, 1), (-3, 1)])
}

test "a taper's tip may be flattened only if it's within the tolerance" {
  (hair, taper) = (bar(1.0, 1e-12), [Pose { ..at(0, 0), scale: 100.0 }, at(10_000, 0)])
  expect outline(hair, taper, 1.01) succeeds
  expect outline(hair, taper, 0.99) fails :nib_too_thin(1)
}

test "a stroke stays on its grid even if its reach is just under a power of two" {
  half = (1.0 - F64.epsilon() / 2.0).ldexp(each(-1050, -500, 0, 50, 51, 52, 500, 1019))
  poses = [Pose { x: -half, y: half, angle: pi }, Pose { x: half, y: half, angle: 4.0 * pi }]
  nib = Nib([vec2(half, 0.0), vec2(0.0, half), vec2(-half, 0.0)])
  if 2.0 * half >= 1.0.ldexp(52) {
    expect outline(nib, poses, half / 100.0) fails :too_large
    return
  }

  corners = outline(nib, poses, half / 100.0).flat_map(contour => contour)
  expect corners.map(corner => corner.x / half).max() is some(right) and right.is_near(2.0, 1e-15)
}

test "however thin the nib and long the stroke, it leaves ink or is refused" {
  (thickness, length) = (0.1.powi(each(0..=14)), 10.0.powi(each(0..=17)))
  nib = bar(1.0, thickness)
  for angle in [0.0, 0.3, pi / 4.0] {
    start = Pose { x: 0.0, y: 0.0, angle }
    edgewise = [start, Pose { x: length * angle.cos(), y: length * angle.sin(), angle }]
    if length >= 1e16 {
      expect outline(nib, edgewise, 0.1) fails :too_large
      continue
    }

    contours = outline(nib, edgewise, 0.1) catch refusal {
      expect refusal == :nib_too_thin(0) and thickness < 1e-15 * length
      continue
    }

    expect not contours.is_empty()
  }
}

test "a pose that can't be drawn is refused" {
  nib = nib_of(chisel)
  bad = each(F64.nan(), F64.infinity(), -F64.infinity())
  good = at(0, 0)
  expect outline(nib, [Pose { ..good, x: bad }], 0.1) fails :pose_not_finite(0)
  expect outline(nib, [good, Pose { ..good, y: bad }], 0.1) fails :pose_not_finite(1)
  expect outline(nib, [good, Pose { ..good, angle: bad }], 0.1) fails :pose_not_finite(1)
  expect outline(nib, [good, Pose { ..good, scale: bad }], 0.1) fails :pose_not_finite(1)
  expect outline(nib, [good, Pose { ..good, scale: -1.0 }], 0.1) fails :negative_scale(1)
  expect outline(nib, [good, Pose { ..good, scale: 1e308 }], 0.1) fails :too_large
  expect outline(nib, [good, Pose { ..good, x: F64.max_value() }], 0.1) fails :too_large
}

test "a tolerance has to be above zero, and finite" {
  tolerance = each(0.0, -1.0, F64.nan(), F64.infinity())
  expect outline(nib_of(chisel), [at(0, 0)], tolerance) fails :invalid_tolerance
}

test "a tolerance that's finer than rounding is refused, but only if the nib turns" {
  nib = nib_of(chisel)
  expect outline(nib, [at(0, 0), at(9, 2)], 1e-30) == outline(nib, [at(0, 0), at(9, 2)], 5.0)

  turning = [at(0, 0), Pose { ..at(9, 2), angle: 1e-9 }]
  expect outline(nib, turning, 1e-30) fails :tolerance_too_fine(finest) and finest < 1e-11
  expect outline(nib, turning, 1e-11) succeeds
}

test "max_steps limits the steps that turns add, over the whole stroke" {
  nib = nib_of([(0, 0), (8, 0), (0, 1)])
  there_and_back = [at(0, 0), Pose { ..at(0, 0), angle: 2.0 }, at(0, 0)]  // Each way is 4 steps.
  expect outline(nib, there_and_back, 1.0, max_steps: 6) succeeds
  expect outline(nib, there_and_back, 1.0, max_steps: 5) fails :too_many_steps
  expect outline(nib, [at(0, 0), at(5, 5), at(9, 0)], 1.0, max_steps: 0) succeeds
  expect outline(nib, [at(0, 0), Pose { ..at(0, 0), angle: 1e300 }], 1.0) fails :too_many_steps
}

test "a turn that would use up memory is refused by default" {
  spin = [at(0, 0), Pose { ..at(0, 0), angle: 1e9 }]
  expect outline(nib_of(chisel), spin, 0.1) fails :too_many_steps
}

test "by default, a nib with more corners gets fewer steps" {
  round = Nib(ellipse(1000, 1.0, 1.0))
  spin = [at(0, 0), Pose { ..at(0, 0), angle: 1000.0 }]  // This is 2,237 steps.
  expect outline(round, spin, 0.1) fails :too_many_steps
  expect outline(nib_of([(1, 0), (0, 1), (-1, 0)]), spin, 0.1) succeeds
}

test "a full turn on the spot fills a disk" {
  contours = outline(nib_of(chisel), [at(0, 0), Pose { ..at(0, 0), angle: 2.0 * pi }], 0.01)
  for degrees in 0..360 {
    ray = vec2(F64(degrees).to_radians().cos(), F64(degrees).to_radians().sin())
    expect [0.3, 1.5, 10.0.sqrt() - 0.01].all(radius => winding_at(contours, ray * radius) > 0)
    expect winding_at(contours, ray * (10.0.sqrt() + 1e-9)) == 0
  }
}

test "two laps leave no sliver between them if they overlap by twice the tolerance" {
  // The first lap reaches out to 20, and the second reaches in to 19.8.
  nib = nib_of([(10, 0), (15, -1), (20, 0), (15, 1)])
  laps = [(0.0, 1.0), (2.0 * pi, 1.0), (2.0 * pi, 1.98), (4.0 * pi, 1.98)]
  contours = outline(nib, laps.map(((angle, scale)) => Pose { x: 0.0, y: 0.0, angle, scale }), 0.1)
  for degrees in 0..360 {
    ray = vec2(F64(degrees).to_radians().cos(), F64(degrees).to_radians().sin())
    expect [19.8, 19.9, 19.99].all(radius => winding_at(contours, ray * radius) > 0)
  }
}

test "any numbers give finite contours or a refusal" (
  shape: ShapeIndex,
  poses: List<Pose>,
  size: F64,
) {
  factor = each(1.0, size)
  nib = Nib(points(shapes[shape]).map(corner => corner * factor)) catch _ { return }
  contours = outline(nib, poses, each(0.1, 1e300), max_steps: 200) catch _ { return }
  expect contours.all(contour => contour.size >= 3 and contour.all(corner => corner.is_finite()))
}

fn perimeter(contour: [Point]) -> F64 {
  List
    .filled_by(contour.size, index => contour[(index + 1) % contour.size] - contour[index])
    .sum(side => side.length())
}

test "a nib that pivots leaves one contour, with no hairs along its sides" {
  blade = nib_of([(-100, -1), (100, -1), (100, 1), (-100, 1)])
  start = Pose { ..at(0, 0), angle: each(0.0, 0.4, -2.0) }
  end = Pose { ..at(each(0, 20), 0), angle: start.angle + each(1.0, -1.0) }
  contours = outline(blade, [start, end], 0.01)

  // That's two lengths of the blade, and at each end an arc of about 100 for both corners and for
  // the pivot between them. A hair would add 200.
  expect contours.size == 1 and perimeter(contours[0]) < 1100.0
}

test "a nib that slides along one of its sides as it turns stays within the tolerance" {
  blade = nib_of([(0, 0), (100, 0), (100, 10), (0, 10)])
  start = Pose { ..at(0, 0), angle: F64(each(0..60)) / 10.0 }
  heading = vec2(start.angle.cos(), start.angle.sin())
  end = Pose { x: 9.0 * heading.x, y: 9.0 * heading.y, angle: start.angle - 0.002 }

  // Where the heel lands, the mark only bulges by 0.0045 from the line that the side began on.
  spot = vec2(9.0, -0.015).rotate(heading)
  approach = Pose { ..start, angle: start.angle - 0.0001 }
  expect winding_at(outline(blade, [approach, start, end], 0.01), spot) == 0
}
