// Borders in a caller's unit that were worked out by hand.

import vectors { vec2 }
import ../penstroke { BorderError, Pose, Stroke, border }
import ./helpers { bar, bent, frame, nib_of, origin, shape, square, through, window }

fn along(route: [(F64, F64)], scale: F64 = 1.0) -> Stroke {
  Stroke { nib: square(), poses: route.map(((x, y)) => Pose { x, y, scale }) }
}

fn ring(size: F64) -> Stroke {
  along([(0.0, 0.0), (size, 0.0), (size, size), (0.0, size), (0.0, 0.0)])
}

test "with a unit, each corner is the nearest whole number of units" {
  expect border([bent()], 0.01, unit: 1.0)
    == [shape([(-1, -1), (11, -1), (11, 1), (2, 1), (4, 8), (4, 10), (2, 10), (-1, 1)])]
  expect border([bent()], 0.01, unit: 0.25)
    == [shape([(-4, -4), (44, -4), (44, 4), (7, 4), (16, 32), (16, 40), (8, 40), (-4, 4)])]
  expect border([along([(0.0, 0.0), (10.01, 0.0)], scale: 0.5)], 0.01, unit: 0.025)
    == [shape([(-20, -20), (420, -20), (420, 20), (-20, 20)])]
}

test "half a unit goes up, on either side of 0" {
  expect border([along([(0.0, 0.0), (10.0, 0.0)], scale: 3.0)], 0.01, unit: 2.0)
    == [shape([(-1, -1), (7, -1), (7, 2), (-1, 2)])]
  expect border([along([(0.0, 0.0)], scale: 4.5)], 0.01, unit: 3.0)
    == [shape([(-1, -1), (2, -1), (2, 2), (-1, 2)])]
}

test "a unit counts as the exact value of its float" {
  expect border([along([(0.0, 0.0)], scale: 0.25)], 0.01, unit: 0.1)
    == [shape([(-2, -2), (2, -2), (2, 2), (-2, 2)])]
}

test "the least area stays in the drawing's own measure" {
  strokes = [ring(10.0), through([(5, 5)])]
  (outer, hole) = ([(-2, -2), (22, -2), (22, 22), (-2, 22)], [(2, 2), (2, 18), (18, 18), (18, 2)])
  expect border(strokes, 0.01, each(0.0, 64.0), unit: 0.5)
    == [shape(outer, [hole]), shape([(8, 8), (12, 8), (12, 12), (8, 12)])]
  expect border(strokes, 0.01, 65.0, unit: 0.5) == [shape(outer)]
}

test "a hole is filled if it's too small either before or after it's rounded" {
  expect border([ring(10.4)], 0.01, 65.0)[0].holes.size == 1
  expect border([ring(10.4)], 0.01, 65.0, unit: 1.0) == [shape(frame)]

  expect border([ring(9.6)], 0.01, 64.0)[0].holes.size == 0
  expect border([ring(9.6)], 0.01, 64.0, unit: 1.0) == [shape(frame)]
  expect border([ring(9.6)], 0.01, 57.0, unit: 1.0) == [shape(frame, [window])]
}

test "a unit of 1 doesn't bend an integer border, even where a corner is a hair from a side" {
  strokes = [
    through([(0, 0)], nib_of([(0, 0), (100, 1), (0, 9)])),
    through([(0, 0)], nib_of([(1, 0), (5, -9), (9, -5)])),
  ]

  expect border(strokes, 0.01, each(0.0, 1.0), unit: 1.0)
    == [shape([(0, 0), (100, 1), (0, 9)]), shape([(1, 0), (5, -9), (9, -5)])]
}

test "a unit of 1 doesn't reopen a pinhole in a border that's otherwise all integers" {
  strokes = [ring(10.0), along([(0.4, 1.0), (0.4, 9.0)])]
  expect border(strokes, 0.01, unit: 1.0) == [shape(frame, [window])]
  expect border(strokes, 0.01, 64.0) == [shape(frame)]
  expect border(strokes, 0.01, 64.0, unit: 1.0) == [shape(frame)]
}

test "a thin frame whose hole is filled is still solid with a unit" {
  thin = along([(0.0, 0.0), (8.0, 0.0), (8.0, 8.0), (0.0, 8.0), (0.0, 0.0)], scale: 0.2)
  expect border([thin], 0.01, 100.0, unit: 1.0) == [shape([(0, 0), (8, 0), (8, 8), (0, 8)])]
}

test "a distant dot doesn't decide whether a unit of 1 fills a hole" {
  strokes: List<Stroke> = [ring(10.0), along([(0.4, 0.0), (0.4, 10.0)]), along([(50.5, 0.0)])]
  dot = shape([(50, -1), (52, -1), (52, 1), (50, 1)])
  expect border(strokes, 0.01, 64.0, unit: 1.0) == [shape(frame), dot]
  expect border(strokes[..2], 0.01, 64.0, unit: 1.0) == [shape(frame)]
  expect border(strokes, 0.01, 60.0, unit: 1.0) == [shape(frame, [window]), dot]
}

test "a unit of 1 is never too fine, even on the coarsest grid of all" {
  strokes = [through([(0, 0), (4_000_000_000_000_001, 0)])]
  expect border(strokes, 0.01, unit: 1.0) == border(strokes, 0.01)
}

test "a coarse unit may close a gap or lose a dot, but it's never refused" {
  expect border([through([(0, 0)]), along([(2.3, 0.0)])], 0.01, unit: 1.0)
    == [shape([(-1, -1), (3, -1), (3, 1), (-1, 1)])]
  expect border([through([(0, 0)]), through([(15, 15)])], 0.01, unit: 10.0)
    == [shape([(1, 1), (2, 1), (2, 2), (1, 2)])]
  expect border([bent()], 0.01, unit: each(23.0, 1e16, 1e300, F64.max_value())) == []
}

test "a side that a unit has to bend doesn't count as a crossing" {
  strokes = [
    through([(0, 0)], nib_of([(0, 0), (80, 8), (0, 80)])),
    through([(0, 0)], nib_of([(32, -40), (56, -40), (56, 5)])),
  ]

  expect border(strokes, 0.01, max_crossings: 0, unit: 8.0)
    == [shape([(0, 0), (7, 1), (10, 1), (0, 10)]), shape([(4, -5), (7, -5), (7, 1)])]
}

test "a unit is checked just after the least area, even if there's no ink" {
  expect border([], 0.01, unit: each(1.0, 5e-324)) == []
  unit = each(0.0, -1.0, F64.infinity(), F64.nan())
  expect border([], 0.01, unit: unit) fails :invalid_unit
  expect border([], 0.01, -1.0, unit: unit) fails :invalid_hole_area
  expect border([along([(0.0, 0.0)], scale: -1.0)], 0.01, unit: unit) fails :invalid_unit
}

test "a unit that's too fine is refused after any stroke, and before a tangle" {
  finest = 1.0.ldexp(-48)
  expect border(
    [bent()],
    0.01,
    unit: each(1e-300, finest.nextafter(0.0)),
  ) fails BorderError.unit_too_fine(finest)
  expect border([bent()], 0.01, unit: finest)[0].outer[0] == vec2(-1.0, -1.0) / finest

  expect border(
    [bent(), along([(0.0, 0.0)], scale: -1.0)],
    0.01,
    unit: 1e-300,
  ) fails :stroke_refused(1, :negative_scale(0))
  expect border(
    [through([(1_000_000, 0)]), through([(0, 0)], bar(1.0, 1e-12))],
    0.01,
    unit: 1e-300,
  ) fails :nib_too_thin(1)
  expect border([bent()], 0.01, max_crossings: 0, unit: 1e-300) fails :unit_too_fine(_)
  expect border([bent()], 0.01, max_crossings: 0, unit: 1.0) fails :too_many_crossings
}

test "a stroke with no ink never makes a unit too fine" {
  expect border([along([(1e15, 0.0)], scale: 0.0), bent()], 0.01, unit: 1e-8)
    == border([bent()], 0.01, unit: 1e-8)
}

test "a stroke with ink counts its lifted poses toward the reach that limits a unit" {
  lifted = [origin, Pose { ..origin, scale: 0.0 }, Pose { x: 1e7, y: 0.0, scale: 0.0 }]
  strokes = [Stroke { nib: square(), poses: lifted }]
  finest = 1.0.ldexp(-28)
  expect border(strokes, 0.01, unit: 1e-9) fails BorderError.unit_too_fine(finest)
  expect border(strokes, 0.01, unit: 0.01).size == 1
}

test "a unit may lose a slanted line that's up to 1.42 units wide, and no wider" {
  diagonal = [(0.0, 0.0), (100.0, 100.0)]
  expect border([along(diagonal, scale: 0.012)], 0.01, unit: 0.025) == []
  expect border([along(diagonal, scale: 0.0126)], 0.01, unit: 0.025).size == 1
}

test "a unit's refusal says what would do" {
  expect "{BorderError.invalid_unit}" == "the unit has to be a finite number above zero"
  expect "{BorderError.unit_too_fine(0.25)}".ends_with("finer than 0.25")
}
