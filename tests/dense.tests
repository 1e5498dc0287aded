// Marks that are simple, though their outlines cross again and again inside the ink.

import math { tau }
import random { Rng }
import vectors { vec2 }
import ../penstroke { Nib, Point, Pose, Stroke, border, outline }
import ./figures { area_of, thin_chisel }

fn pose_at(position: Point) -> Pose { Pose { x: position.x, y: position.y, angle: 0.3 } }

fn jitter(edit rng: Rng) -> Point { vec2(rng.normal(), rng.normal()) * 0.01 }

test "a chisel that slides along its own side leaves a bar" {
  poses =
    List.filled_by(10_001, index => pose_at(vec2(0.3.cos(), 0.3.sin()) * (F64(index) * 0.001)))
  shapes = border([Stroke { nib: thin_chisel(), poses }], 0.01)
  expect shapes.map(shape => shape.holes.size) == [0]
  expect (area_of(shapes[0].outer) - 3.9).abs() <= 1e-9
}

test "a pen that rests leaves one shape" {
  var rng = random.new(1)
  poses = List.filled_by(4000, _ => pose_at(jitter(edit rng)))
  expect border([Stroke { nib: thin_chisel(), poses }], 0.01).map(shape => shape.holes.size) == [0]
}

// The pen rests, creeps, rocks or circles, always within a small part of the nib's width.
fn dense_poses(edit rng: Rng) -> List<Pose> {
  blur = [1e-13, 1e-6, 1.0][rng.below(3)]
  (creep, rock, radius) = (0.001 * F64(rng.below(2)), F64(rng.below(2)), 0.05 * F64(rng.below(2)))
  List.filled_by(150, index => {
    phase = F64(index) * tau / 7.0
    place = vec2(0.3.cos(), 0.3.sin()) * creep * F64(index)
      + vec2(phase.cos(), phase.sin()) * radius
      + jitter(edit rng) * blur
    Pose { ..pose_at(place), angle: 0.3 + 0.05 * rock * phase.sin() }
  })
}

test "a simple mark needs no more crossings than its outlines have corners" (seed: u64) {
  var rng = random.new(seed)
  hexagon =
    Nib(List.filled_by(6, index => vec2(1.0, 0.0).rotate(vec2(F64(index).cos(), F64(index).sin()))))
  nib = if rng.chance(0.5) { thin_chisel() } else { hexagon }

  // It's drawn as dots, as short strokes or as one long one.
  strokes = dense_poses(edit rng)
    .chunks([1, 10, 1000][rng.below(3)])
    .map(poses => Stroke { nib, poses: copy poses })

  corners = strokes.sum(stroke => outline(nib, stroke.poses, 0.01).sum(contour => contour.size))
  expect border(strokes, 0.01, max_crossings: corners).size == 1
}

test "reordering or repeating dense strokes changes neither their border nor a refusal" (
  seed: u64,
) {
  var rng = random.new(seed)
  strokes = dense_poses(edit rng)[..60]
    .chunks([1, 10][rng.below(2)])
    .map(poses => Stroke { nib: thin_chisel(), poses: copy poses })

  var others = strokes + strokes.filter(_ => rng.chance(0.5))
  rng.shuffle(edit others)
  limit = rng.below(200)
  expect (border(others, 0.01, max_crossings: limit) catch _ { [] })
    == (border(strokes, 0.01, max_crossings: limit) catch _ { [] })
}
