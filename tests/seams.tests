// Ink has to merge along level or upright sides that touch, though decimals may miss by a hair.

import math { pi }
import random { Rng }
import vectors { vec2 }
import ../penstroke { Nib, Point, Pose, Shape, Stroke, border }
import ./helpers { shape, square, through }

fn small_square() -> Nib { Nib(square().corners.map(corner => corner * 0.15)) }

fn row(y: F64) -> Stroke {
  Stroke { nib: small_square(), poses: [Pose { x: 0.0, y }, Pose { x: 10.0, y }] }
}

fn rows(count: Size) -> List<Stroke> { List.filled_by(count, index => row(0.3 * F64(index))) }

// One stroke that goes back and forth along the rows.
fn to_and_fro(strokes: [Stroke]) -> List<Stroke> {
  var poses = List<Pose>()
  for index, stroke in strokes {
    poses.extend(if index % 2 == 0 { copy stroke.poses } else { stroke.poses.reversed() })
  }

  [Stroke { ..strokes[0], poses }]
}

// There's a gap of 1 between them.
fn integer_rows(lower: Int) -> List<Stroke> {
  [through([(0, lower), (100, lower)]), through([(0, lower + 3), (100, lower + 3)])]
}

fn expect_near(contour: [Point], corners: [(F64, F64)]) {
  expect contour.size == corners.size
  for index, (x, y) in corners { expect (contour[index] - vec2(x, y)).length() <= 1e-12 }
}

fn expect_bar(shapes: [Shape], top: F64) {
  expect shapes.map(one => one.holes.size) == [0]
  expect_near(shapes[0].outer, [(-0.15, -0.15), (10.15, -0.15), (10.15, top), (-0.15, top)])
}

test "rows that just touch are one shape" {
  expect_bar(border(rows(2), 0.01), 0.45)
  expect_bar(border(each(rows(30), to_and_fro(rows(30))), 0.01), 8.85)
}

test "a unit opens no seam between rows that just touch" {
  expect border(rows(30), 0.01, unit: 0.02).map(one => (one.outer.size, one.holes.size)) == [(4, 0)]
  expect border(rows(30), 0.01, unit: 0.025)
    == [shape([(-6, -6), (406, -6), (406, 354), (-6, 354)])]
}

test "eight dots that just touch close in a hole, which a least area fills and a unit keeps" {
  cells = [(0, 0), (0, 1), (0, 2), (1, 0), (1, 2), (2, 0), (2, 1), (2, 2)]
  dots = cells.map(((column, line)) => Stroke {
    nib: small_square(),
    poses: [Pose { x: 0.3 * F64(column), y: 0.3 * F64(line) }],
  })

  [frame] = border(dots, 0.01) else panic("there's one shape")
  expect_near(frame.outer, [(-0.15, -0.15), (0.75, -0.15), (0.75, 0.75), (-0.15, 0.75)])
  expect frame.holes.size == 1
  expect_near(frame.holes[0], [(0.15, 0.15), (0.15, 0.45), (0.45, 0.45), (0.45, 0.15)])
  expect border(dots, 0.01, 0.1) == [Shape { outer: frame.outer, holes: [] }]

  expect border(dots, 0.01, unit: 0.05)
    == [shape([(-3, -3), (15, -3), (15, 15), (-3, 15)], [[(3, 3), (3, 9), (9, 9), (9, 3)]])]
}

test "rows that are a billionth apart are two shapes" {
  expect border([row(0.0), row(0.300000001)], 0.01).size == 2
}

test "an integer border keeps a gap of one spacing" {
  far = 1 << 51
  expect border(integer_rows(far), 0.01) == [
    shape([(-1, far - 1), (101, far - 1), (101, far + 1), (-1, far + 1)]),
    shape([(-1, far + 2), (101, far + 2), (101, far + 4), (-1, far + 4)]),
  ]
}

test "one stroke that's off the integers lets a seam close between two that are on them" {
  far = 1 << 51
  dot = Stroke { nib: square(), poses: [Pose { x: 0.0, y: 0.0, scale: 32.0 }] }
  expect border(integer_rows(far) + [dot], 0.01).size == 3

  moved = Stroke { ..dot, poses: [Pose { ..dot.poses[0], x: 0.5 }] }
  expect border(integer_rows(far) + [moved], 0.01) == [
    shape([(-31, -32), (33, -32), (33, 32), (-31, 32)]),
    shape([(-1, far - 1), (101, far - 1), (101, far + 4), (-1, far + 4)]),
  ]
}

// Each place is a pitch after the last, and up to `gap` more.
fn random_places(edit rng: Rng, pitch: F64, gap: F64) -> List<F64> {
  var place = 3.0 * rng.normal()
  List.filled_by(rng.between(2, 6), _ => {
    place += pitch + gap * rng.float()
    place
  })
}

test "a fill whose sides are less than a spacing apart is solid, however it's drawn" (seed: u64) {
  var rng = random.new(seed)

  // A far dot makes the spacing 2^-32, so that a gap can be nearly as wide as that.
  (far, gap) = [(0.0, 0.0), (1e6, 0.99 * 1.0.ldexp(-32))][rng.below(2)]
  half = vec2(0.1 + rng.float(), 0.1 + rng.float())
  offset = half * (rng.float() - 0.5)
  nib = Nib(square().corners.map(corner => vec2(corner.x * half.x, corner.y * half.y) + offset))
  (quarters, scale) = (rng.below(4), [1.0, 0.3][rng.below(2)])
  hold = Pose { x: 0.0, y: 0.0, angle: F64(quarters) * pi / 2.0, scale }
  size = (nib.at(hold)[2] - nib.at(hold)[0]).map(F64.abs)
  (xs, ys) = (random_places(edit rng, size.x, gap), random_places(edit rng, size.y, gap))
  lines = if rng.chance(0.5) {
    ys.map(y => Stroke { nib, poses: xs.map(x => Pose { ..hold, x, y }) })
  } else {
    xs.map(x => Stroke { nib, poses: ys.map(y => Pose { ..hold, x, y }) })
  }

  var strokes = match rng.below(4) {
    0 => copy lines
    1 => to_and_fro(lines)
    2 => lines.flat_map(line => line.poses.map(pose => Stroke { nib, poses: [pose] }))
    else => [with_lifts(lines)]
  }

  // A slanted stroke across the seams mustn't leave a sliver where it meets them.
  if rng.chance(0.5) {
    ends = [(xs[0], ys[0]), (xs[xs.size - 1], ys[ys.size - 1])]
    strokes.push(Stroke { nib, poses: ends.map(((x, y)) => Pose { ..hold, x, y }) })
  }

  if far > 0.0 {
    strokes.push(Stroke { nib, poses: [Pose { ..hold, x: far }] })
  }

  expect border(strokes, 0.01).map(one => one.holes.size)
    == if far > 0.0 { [0, 0][..] } else { [0] }
}

// One stroke that lifts its pen between the others.
fn with_lifts(strokes: [Stroke]) -> Stroke {
  poses = strokes.flat_map(stroke => {
    (first, last) = (stroke.poses[0], stroke.poses[stroke.poses.size - 1])
    [Pose { ..first, scale: 0.0 }][..] + stroke.poses + [Pose { ..last, scale: 0.0 }]
  })

  Stroke { ..strokes[0], poses }
}

test "a gap of 16 spacings stays open" (seed: u64) {
  var rng = random.new(seed)
  y = rng.float()
  expect border([row(y), row(y + 0.3 + 16.0 * 1.0.ldexp(-48))], 0.01).size == 2
}

test "a lifted pen leaves no ink between two of its paths that are a hair apart" {
  route = [
    (0.0, 0.0, 1.0),
    (0.0, 0.0, 0.0),
    (0.0, 5.0, 0.0),
    (9.0, 5.0, 0.0),
    (9.0, 5.0 + 1e-14, 0.0),
    (1.0, 5.0 + 1e-14, 0.0),
    (1.0, 9.0, 0.0),
    (1.0, 9.0, 1.0),
  ]
  poses = route.map(((x, y, scale)) => Pose { x, y, scale })
  expect border([Stroke { nib: small_square(), poses }], 0.01).map(one => one.outer.size) == [4, 4]
}
