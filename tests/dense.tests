// Marks that are simple, though their outlines cross again and again inside the ink.

import random { Rng }
import vectors { vec2 }
import ../penstroke { Nib, Point, Pose, Stroke, border }

fn chisel() -> Nib {
  Nib([vec2(-1.5, -0.15), vec2(1.5, -0.15), vec2(1.5, 0.15), vec2(-1.5, 0.15)])
}

fn pose_at(position: Point) -> Pose { Pose { x: position.x, y: position.y, angle: 0.3 } }

fn jitter(edit rng: Rng) -> Point { vec2(rng.normal(), rng.normal()) * 0.01 }

fn area_of(contour: [Point]) -> F64 {
  var area = 0.0
  for index, corner in contour {
    area += corner.cross(contour[(index + 1) % contour.size]) / 2.0
  }

  area
}

test "a chisel that slides along its own side leaves a bar" {
  poses =
    List.filled_by(10_001, index => pose_at(vec2(0.3.cos(), 0.3.sin()) * (F64(index) * 0.001)))
  shapes = border([Stroke { nib: chisel(), poses }], 0.01)
  expect shapes.map(shape => shape.holes.size) == [0]
  expect (area_of(shapes[0].outer) - 3.9).abs() <= 1e-9
}

test "a pen that rests leaves one shape" {
  var rng = random.new(1)
  poses = List.filled_by(4000, _ => pose_at(jitter(edit rng)))
  expect border([Stroke { nib: chisel(), poses }], 0.01).map(shape => shape.holes.size) == [0]
}
