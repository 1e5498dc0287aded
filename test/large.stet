// Runs strokes far larger than the other tests do, and prints how long each took.

import math { tau }
import penstroke { Nib, Point, Pose, outline }
import vectors { vec2 }

fn ellipse(corner_count: Size, half_width: F64 = 2.0) -> Nib {
  Nib(List.filled_by(corner_count, index => {
    angle = F64(index) * tau / F64(corner_count)
    vec2(10.0 * angle.cos(), half_width * angle.sin())
  }))
}

// A scribble that crosses itself all the time.
fn scribble(count: Size, turn_per_pose: F64) -> List<Pose> {
  List.filled_by(count, index => {
    time = F64(index)
    Pose {
      x: 500.0 * (time * 0.003).sin(),
      y: 500.0 * (time * 0.0041).cos(),
      angle: time * turn_per_pose,
    }
  })
}

fn winding_at(contours: [List<Point>], spot: Point) -> Int {
  var count = 0
  for contour in contours {
    for index, from in contour {
      to = contour[(index + 1) % contour.size]
      side = (to - from).cross(spot - from)
      if from.y <= spot.y < to.y and side > 0.0 { count += 1 }
      if to.y <= spot.y < from.y and side < 0.0 { count -= 1 }
    }
  }

  count
}

data WrongFill { stroke: Text }

fn run(name: Str, nib: Nib, poses: [Pose]) {
  started = Clock.monotonic()
  contours = outline(nib, poses, tolerance: 0.05)
  corner_count = contours.sum(contour => contour.size)
  Console.print("{name}: {corner_count} corners in {(Clock.monotonic() - started).ms()} ms")

  for pose in [poses[0], poses[poses.size / 2], poses[poses.size - 1]] {
    if winding_at(contours, vec2(pose.x, pose.y)) <= 0 { fail WrongFill { stroke: name } }
  }

  if winding_at(contours, vec2(-600.0, 0.3)) != 0 { fail WrongFill { stroke: name } }
}

fn main() {
  origin = Pose { x: 0.0, y: 0.0 }
  run("a million poses of a fixed nib", ellipse(4), scribble(1_000_000, 0.0))
  run("a million poses of a turning nib", ellipse(4), scribble(1_000_000, 0.01))
  run("a nib of 1,000 corners", ellipse(1000), scribble(10_000, 0.01))
  run(
    "one move back and forth",
    ellipse(4),
    List.filled_by(500_000, index => { Pose { ..origin, x: F64(index % 2) * 50.0 } }),
  )
  run("1,000 turns on the spot", ellipse(4), [origin, Pose { ..origin, angle: 1000.0 * tau }])
  run("a still nib of 2,000,000 corners", ellipse(2_000_000), [origin])
  run("the same, so thin that its area is checked", ellipse(2_000_000, 1e-12), [origin])

  // At ten steps a radian, these are the longest turns that the default limit allows.
  run("500,000 steps of 4 corners", ellipse(4), [origin, Pose { ..origin, angle: 50_000.0 }])
  run("2,000 steps of 1,000 corners", ellipse(1000), [origin, Pose { ..origin, angle: 200.0 }])
}
