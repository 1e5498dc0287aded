// Runs strokes far larger than the other tests do, and prints how long each took.

import math { tau }
import penstroke { Nib, Pose, outline }
import vectors { vec2 }
import ../tests/figures { ellipse, winding_at }

fn oval_nib(corner_count: Size, half_width: F64 = 2.0) -> Nib {
  Nib(ellipse(corner_count, 10.0, half_width))
}

// A scribble that crosses itself all the time.
fn scribble(count: Size, turn_per_pose: F64) -> List<Pose> {
  List.filled_by(count, index => {
    time = F64(index)
    Pose {
      x: 500.0 * (time * 0.003).sin(),
      y: 500.0 * (time * 0.0041).cos(),
      angle: time * turn_per_pose,
    }
  })
}

data WrongFill { stroke: Text }

fn run(name: Str, nib: Nib, poses: [Pose]) {
  started = Clock.monotonic()
  contours = outline(nib, poses, tolerance: 0.05)
  corner_count = contours.sum(contour => contour.size)
  Console.print("{name}: {corner_count} corners in {(Clock.monotonic() - started).ms()} ms")

  for pose in [poses[0], poses[poses.size / 2], poses[poses.size - 1]] {
    if winding_at(contours, vec2(pose.x, pose.y)) <= 0 { fail WrongFill { stroke: name } }
  }

  if winding_at(contours, vec2(-600.0, 0.3)) != 0 { fail WrongFill { stroke: name } }
}

fn main() {
  origin = Pose { x: 0.0, y: 0.0 }
  run("a million poses of a fixed nib", oval_nib(4), scribble(1_000_000, 0.0))
  run("a million poses of a turning nib", oval_nib(4), scribble(1_000_000, 0.01))
  run("a nib of 1,000 corners", oval_nib(1000), scribble(10_000, 0.01))
  run(
    "one move back and forth",
    oval_nib(4),
    List.filled_by(500_000, index => { Pose { ..origin, x: F64(index % 2) * 50.0 } }),
  )
  run("1,000 turns on the spot", oval_nib(4), [origin, Pose { ..origin, angle: 1000.0 * tau }])
  run("a still nib of 2,000,000 corners", oval_nib(2_000_000), [origin])
  run("the same, so thin that its area is checked", oval_nib(2_000_000, 1e-12), [origin])

  // At ten steps a radian, these are the longest turns that the default limit allows.
  run("500,000 steps of 4 corners", oval_nib(4), [origin, Pose { ..origin, angle: 50_000.0 }])
  run("2,000 steps of 1,000 corners", oval_nib(1000), [origin, Pose { ..origin, angle: 200.0 }])
}
