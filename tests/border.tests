// Borders of drawings that were worked out by hand.

import math { pi, tau }
import vectors { vec2 }
import ../penstroke { BorderError, Nib, Pose, Stroke, border }
import ./figures { winding_at }
import ./helpers { bar, bent, frame, nib_of, origin, points, shape, square, through, window }
import ./model { Pair }

test "two strokes that cross are one shape, in either order or listed twice" {
  (across, up) = (through([(-5, 0), (5, 0)]), through([(0, -5), (0, 5)]))
  plus = shape([
    (-6, -1),
    (-1, -1),
    (-1, -6),
    (1, -6),
    (1, -1),
    (6, -1),
    (6, 1),
    (1, 1),
    (1, 6),
    (-1, 6),
    (-1, 1),
    (-6, 1),
  ])

  expect border([across, up], 0.01) == [plus]
  expect border([up, across], 0.01) == [plus]
  expect border([across, across, up, up], 0.01) == [plus]
}

test "an island is a shape of its own, until the hole around it is filled" {
  strokes = [through([(0, 0), (10, 0), (10, 10), (0, 10), (0, 0)]), through([(5, 5)])]
  both = [shape(frame, [window]), shape([(4, 4), (6, 4), (6, 6), (4, 6)])]
  expect border(strokes, 0.01) == both
  expect border(strokes, 0.01, min_hole_area: 64.0) == both
  expect border(strokes, 0.01, min_hole_area: 65.0) == [shape(frame)]
}

test "a growing least area fills the inner of two nested holes, and then the outer" {
  strokes = [
    through([(0, 0), (20, 0), (20, 20), (0, 20), (0, 0)]),
    through([(4, 4), (10, 4), (10, 10), (4, 10), (4, 4)]),
    through([(7, 7)]),
    through([(15, 15)]),
  ]

  (large, small) = ([(-1, -1), (21, -1), (21, 21), (-1, 21)], [(3, 3), (11, 3), (11, 11), (3, 11)])
  outer_ring = shape(large, [[(1, 1), (1, 19), (19, 19), (19, 1)]])
  inner_ring = shape(small, [[(5, 5), (5, 9), (9, 9), (9, 5)]])
  inner_dot = shape([(6, 6), (8, 6), (8, 8), (6, 8)])
  outer_dot = shape([(14, 14), (16, 14), (16, 16), (14, 16)])
  expect border(strokes, 0.01, 16.0) == [outer_ring, inner_ring, inner_dot, outer_dot]
  expect border(strokes, 0.01, 17.0) == [outer_ring, shape(small), outer_dot]
  expect border(strokes, 0.01, 325.0) == [shape(large)]
}

test "pieces that share a side merge, and those that meet at a point don't" {
  expect border([through([(0, 0)]), through([(2, 0)])], 0.01)
    == [shape([(-1, -1), (3, -1), (3, 1), (-1, 1)])]
  expect border([through([(2, 2)]), through([(0, 0)])], 0.01)
    == [shape([(-1, -1), (1, -1), (1, 1), (-1, 1)]), shape([(1, 1), (3, 1), (3, 3), (1, 3)])]
}

test "a stroke that shrinks to a point and grows again is two shapes" {
  poses = [(0.0, 1.0), (10.0, 0.0), (20.0, 1.0)].map(((x, scale)) => Pose { x, y: 0.0, scale })
  expect border([Stroke { nib: square(), poses }], 0.01) == [
    shape([(-1, -1), (1, -1), (10, 0), (1, 1), (-1, 1)]),
    shape([(10, 0), (19, -1), (21, -1), (21, 1), (19, 1)]),
  ]
}

test "integer nibs are exact at a right angle and a whole scale, even if they're clockwise" {
  upright = Pose { ..origin, angle: pi / 2.0, scale: 2.0 }
  moving = Stroke {
    nib: nib_of([(-3, 1), (3, 1), (3, -1), (-3, -1)]),
    poses: [upright, Pose { ..upright, x: 10.0 }],
  }

  still = Stroke {
    nib: nib_of([(-3, -1), (3, -1), (3, 1), (-3, 1)]),
    poses: [Pose { x: 5.0, y: 0.0, scale: 4.0 }],
  }

  lower: List<Pair> = [(-7, -4), (-2, -4), (-2, -6), (12, -6), (12, -4), (17, -4)]
  upper: List<Pair> = [(17, 4), (12, 4), (12, 6), (-2, 6), (-2, 4), (-7, 4)]
  expect border([moving, still], 0.01) == [shape(lower + upper)]
}

test "a hole that touches the outer contour is still a separate hole" {
  expect border([through([(2, 0), (10, 0), (10, 10), (0, 10), (0, 2)])], 0.01)
    == [shape([(-1, 1), (1, 1), (1, -1), (11, -1), (11, 11), (-1, 11)], [window])]
}

test "a corner between integers is rounded, and the others stay exact" {
  [only] = border([bent()], 0.01) else panic("there's one shape")
  expect only.holes == []
  expect only.outer[..3] == points([(-1, -1), (11, -1), (11, 1)])
  expect (only.outer[3] - vec2(5.0 / 3.0, 1.0)).length() <= 1e-12
  expect only.outer[4..] == points([(4, 8), (4, 10), (2, 10), (-1, 1)])
}

test "a nib that goes around its origin leaves a ring" {
  nib = nib_of([(4, -1), (6, -1), (6, 1), (4, 1)])
  shapes = border([Stroke { nib, poses: [origin, Pose { ..origin, angle: tau }] }], 0.01)
  expect shapes.size == 1 and shapes[0].holes.size == 1
  expect shapes[0].outer.all(corner => (corner.length() - 37.0.sqrt()).abs() <= 0.01)
  expect shapes[0].holes[0].all(corner => (corner.length() - 4.0).abs() <= 0.01)
}

test "angles aren't wrapped, so a turn from 350° to 10° goes the long way around" {
  nib = Nib([vec2(4.0, -0.5), vec2(6.0, -0.5), vec2(6.0, 0.5), vec2(4.0, 0.5)])
  (end, inked) = each((10.0, vec2(-5.0, 0.0)), (370.0, vec2(5.0, 0.0)))
  poses = [350.0, end].map(degrees => Pose { ..origin, angle: degrees.to_radians() })
  [arc] = border([Stroke { nib, poses }], 0.01) else panic("there's one shape")
  expect arc.holes == []
  expect winding_at([arc.outer], inked) == 1 and winding_at([arc.outer], inked * -1.0) == 0
}

test "no ink gives no shapes, but a negative least area is still refused" {
  lifted = Stroke { nib: square(), poses: [Pose { ..origin, scale: 0.0 }] }
  strokes: List<Stroke> = each([], [through([]), lifted])
  expect border(strokes, 0.01) == []
  expect border(strokes, 0.01, min_hole_area: -1.0) fails :invalid_hole_area
}

test "a stroke with no ink doesn't coarsen the grid, however far away it is" {
  far = Pose { x: 1e15, y: 0.0, scale: 0.0 }
  lifted = Stroke { nib: square(), poses: each([far], [far, Pose { ..far, y: 9.0 }]) }
  expect border([lifted, bent()], 0.01) == border([bent()], 0.01)
}

test "a corner that's hidden by another stroke leaves the border exact" {
  // By itself, the first stroke has a corner at (5/3, 1).
  strokes = [bent(), through([(2, 1)]), through([(900, 0)])]
  expect border(strokes, 0.01)[0] == shape([
    (-1, -1),
    (11, -1),
    (11, 1),
    (3, 1),
    (3, 2),
    (2, 2),
    (4, 8),
    (4, 10),
    (2, 10),
    (-1, 1),
  ])
}

test "a pinhole whose corners aren't integers leaves the border exact once it's filled" {
  large: List<Pair> = [(0, 0), (100_000_000, 0), (100_000_000, 99_999_999)]
  strokes = [
    through([(0, 0)], nib_of(large)),
    through([(0, 0)], nib_of([(1, 1), (1, 3), (-1, 3)])),
    through([(0, 100), (10, 100), (3, 109), (0, 100)]),
  ]

  unit: F64? = each(none, some(1.0))
  expect border(strokes, 0.01, 100.0, unit: unit) == [
    shape([(-1, 3), (1, 1), (1, 3)]),
    shape([(-1, 99), (11, 99), (11, 101), (4, 110), (2, 110), (-1, 101)]),
    shape(large),
  ]
}

test "a pinhole that rounding would enlarge is still filled, if that leaves the border exact" {
  // The hole is a triangle of area 2.25, whose corner at (4.5, 4.5) would round up to make it 3.
  strokes = [
    through([(0, 0)], nib_of([(0, 0), (9, 0), (9, 3), (0, 3)])),
    through([(0, 0)], nib_of([(0, 0), (9, 9), (0, 9)])),
    through([(0, 0)], nib_of([(9, 0), (9, 9), (0, 9)])),
    through([(3_000_000_000_000_000, 0)]),
  ]

  expect border(strokes, 0.01, 2.25.nextafter(3.0))[0] == shape([(0, 0), (9, 0), (9, 9), (0, 9)])
  expect border(strokes, 0.01, 2.25)[0].holes == [points([(3, 3), (5, 5), (6, 3)])]
}

test "a hole isn't taken for a pinhole when two of its corners round to one node" {
  nibs: List<List<Pair>> = [
    [(0, 0), (10, 0), (0, 5)],
    [(0, 0), (5, 0), (5, 5), (0, 5)],
    [(0, 3), (14, 3), (14, 5), (0, 5)],
    [(10, 0), (14, 0), (14, 5), (10, 5)],
    [(0, -2), (14, -2), (14, 0), (0, 0)],
  ]

  strokes = nibs.map(nib => through([(0, 0)], nib_of(nib))) + [through([(1 << 51, 0)])]
  expect border(strokes, 0.01, 1.0)[0].holes == [points([(5, 3), (10, 3), (10, 0)])]
}

test "a still stroke and a moving one round alike, so a side that they share stays shared" {
  // The far stroke makes the spacing 2^-31, and the shared side is halfway between two nodes.
  x = each(-4.0, 4.0) + 1.0.ldexp(-32)
  still = Stroke { nib: square(), poses: [Pose { x: x - 1.0, y: 0.0 }] }
  moving = Stroke { nib: square(), poses: [Pose { x: x + 1.0, y: 0.0 }, Pose { x: 9.0, y: 0.0 }] }
  expect border([still, moving, through([(2_000_000, 0)])], 0.01).map(one => one.outer.size)
    == [4, 4]
}

test "the tolerance is checked first, then the least area, and then each stroke" {
  bad = Stroke { nib: square(), poses: [origin, Pose { ..origin, scale: -1.0 }] }
  strokes = [through([(0, 0)]), bad, through([(1 << 52, 0)])]
  wrong = each(-1.0, F64.infinity(), F64.nan())
  expect border(strokes, each(wrong, 0.0), wrong) fails :invalid_tolerance
  expect border([], wrong) fails :invalid_tolerance
  expect border(strokes, 0.01, wrong) fails :invalid_hole_area
  expect border(strokes, 0.01, max_crossings: 0) fails :stroke_refused(1, :negative_scale(1))
  expect border(strokes[2..], 0.01) fails :stroke_refused(0, :too_large)
}

test "a nib that the coarsest grid would flatten is refused, after any other stroke's refusal" {
  (thin, far) =
    (through(each([(0, 0)][..], [(0, 0), (0, 5)]), bar(1.0, 1e-12)), through([(1_000_000, 0)]))
  expect border([thin], 0.01).size == 1
  expect border([thin, far], 0.01) fails :nib_too_thin(0)
  expect border([far, thin, thin], 0.01, max_crossings: 0) fails :nib_too_thin(1)

  bad = Stroke { nib: square(), poses: [origin, Pose { x: 5.0, y: 0.0, scale: -1.0 }] }
  expect border([thin, far, bad], 0.01) fails :stroke_refused(2, :negative_scale(1))
}

test "the end of a taper is let off, but a stroke that's all that small isn't" {
  tip = Pose { x: 9.0, y: 0.0, scale: each(1e-13, 1e-10) }
  far = through([(1_000_000, 0)])
  expect border([Stroke { nib: square(), poses: [origin, tip] }, far], 0.01).size == 2

  speck = Stroke { nib: square(), poses: [Pose { ..tip, x: 0.0 }, Pose { ..tip, x: 1e-9 }] }
  expect border([speck, far], 0.01) fails :nib_too_thin(0)
}

test "a small integer nib is still exact on the coarsest grid of all" {
  far = 4_000_000_000_000_001
  expect border([through([(0, 0)]), through([(2, 0), (far, 0)])], 0.01)
    == [shape([(-1, -1), (far + 1, -1), (far + 1, 1), (-1, 1)])]
}

test "the limit on steps applies to each stroke" {
  // This turn takes nine steps, so it adds eight.
  turn = Stroke { nib: square(), poses: [origin, Pose { ..origin, angle: 1.0 }] }
  strokes = [through([(0, 0)]), turn, turn]
  expect border(strokes, 0.01, max_steps: 8).size == 1
  expect border(strokes, 0.01, max_steps: 7) fails :stroke_refused(1, :too_many_steps)
}

test "a tangle is refused, unless the limit on crossings is raised" {
  rows = List.filled_by(10, index => through([(-9, 4 * index), (50, 4 * index)]))
  columns = List.filled_by(10, index => through([(4 * index, -9), (4 * index, 50)]))
  strokes = each(rows + columns, rows + columns + rows)
  expect border(strokes, 0.01, max_crossings: 399) fails :too_many_crossings
  expect border(strokes, 0.01, max_crossings: 400).map(one => one.holes.size) == [81]
}

test "a refusal says which stroke it's about, and which limit was passed" {
  expect "{BorderError.stroke_refused(2, :negative_scale(1))}"
    == "stroke 2: pose 1 has a negative scale"
  expect "{BorderError.too_many_crossings}".contains("max_crossings")
}
