// Ink has to merge along level or upright sides that touch, though decimals may miss by a hair.

import vectors { vec2 }
import ../helpers { nib_of, points }
import ../penstroke { Nib, Pose, Shape, Stroke, border }

fn square() -> Nib { nib_of([(-1, -1), (1, -1), (1, 1), (-1, 1)]) }
fn small_square() -> Nib { Nib(square().corners.map(corner => corner * 0.15)) }

fn row(y: F64) -> Stroke {
  Stroke { nib: small_square(), poses: [Pose { x: 0.0, y }, Pose { x: 10.0, y }] }
}

fn rows(count: Size) -> List<Stroke> { List.filled_by(count, index => row(0.3 * F64(index))) }

// One stroke that goes back and forth along the rows.
fn to_and_fro(strokes: [Stroke]) -> List<Stroke> {
  var poses = List<Pose>()
  for index, stroke in strokes {
    poses.extend(if index % 2 == 0 { copy stroke.poses } else { stroke.poses.reversed() })
  }

  [Stroke { ..strokes[0], poses }]
}

fn expect_bar(shapes: [Shape], top: F64) {
  expect shapes.map(shape => (shape.outer.size, shape.holes.size)) == [(4, 0)]
  corners = [vec2(-0.15, -0.15), vec2(10.15, -0.15), vec2(10.15, top), vec2(-0.15, top)]
  for index, corner in corners { expect (shapes[0].outer[index] - corner).length() <= 1e-12 }
}

test "rows that just touch are one shape" {
  expect_bar(border(rows(2), 0.01), 0.45)
  expect_bar(border(each(rows(30), to_and_fro(rows(30))), 0.01), 8.85)
}

test "a unit opens no seam between rows that just touch" {
  expect border(rows(30), 0.01, unit: 0.02).map(shape => (shape.outer.size, shape.holes.size))
    == [(4, 0)]
  expect border(rows(30), 0.01, unit: 0.025)
    == [Shape { outer: points([(-6, -6), (406, -6), (406, 354), (-6, 354)]), holes: [] }]
}

test "rows that are a billionth apart are two shapes" {
  expect border([row(0.0), row(0.300000001)], 0.01).size == 2
}

test "an integer border keeps a gap of one spacing" {
  far = 1 << 51
  strokes = [F64(far), F64(far + 3)].map(y => Stroke {
    nib: square(),
    poses: [Pose { x: 0.0, y }, Pose { x: 100.0, y }],
  })

  expect border(strokes, 0.01) == [
    Shape {
      outer: points([(-1, far - 1), (101, far - 1), (101, far + 1), (-1, far + 1)]),
      holes: [],
    },
    Shape {
      outer: points([(-1, far + 2), (101, far + 2), (101, far + 4), (-1, far + 4)]),
      holes: [],
    },
  ]
}
