// How a nib gets from one pose to the next. Its position, angle and scale change at steady rates.

import vectors { vec2 }
import ../geometry/grid { Point }
import ./nib { Pose, direction }

// A pose in the form that's applied to corners. The heading is a unit vector.
pub data Placement { position: Point, heading: Point, scale: F64 }

pub fn placement_of(pose: Pose) -> Placement {
  Placement { position: vec2(pose.x, pose.y), heading: direction(pose.angle), scale: pose.scale }
}

pub fn placement_between(from: Pose, to: Pose, fraction: F64) -> Placement {
  Placement {
    position: vec2(from.x, from.y).mix(vec2(to.x, to.y), fraction),
    // Adding the angles first would round away a small turn that starts from a large angle.
    heading: direction(from.angle).rotate(direction((to.angle - from.angle) * fraction)),
    scale: from.scale + (to.scale - from.scale) * fraction,
  }
}

// Returns how many equal straight steps follow the motion to within the tolerance, or none if
// there are too many to count. The radius is the nib's, at a scale of 1.
//
// Take a step that turns by `turn`, and in which no point of the nib goes farther than `travel`. A
// corner strays from its chord by at most turn * travel / 4, and the curve that a side rolls along
// strays as far again from the pivot. Both factors shrink with the step, hence the square root.
pub fn steps_between(from: Pose, to: Pose, radius: F64, tolerance: F64) -> Int? {
  claim if result is some(count) {
    count >= 1 and (count == 1 or not identical(from.angle, to.angle))
  }

  claim if from.angle == to.angle { result == 1 }

  if from.angle == to.angle { return 1 }
  turn = (to.angle - from.angle).abs()

  // Lengths are measured in tolerances, so that large strokes don't overflow.
  travel = (to.x - from.x).hypot(to.y - from.y) / tolerance
    + radius * (to.scale - from.scale).abs() / tolerance
    + radius * max(from.scale, to.scale) / tolerance * turn

  max(try (turn * travel / 2.0).sqrt().ceil().to_int(), 1)
}

pub spec fn are_countable(poses: [Pose], radius: F64, tolerance: F64) -> Bool {
  every index in 1..poses.size {
    steps_between(poses[index - 1], poses[index], radius, tolerance) is not none
  }
}

// The number of steps that a stroke's turns add between its poses.
pub spec fn added_steps(poses: [Pose], radius: F64, tolerance: F64) -> Int {
  claim result >= 0

  last = poses.size - 1
  if last < 1 { return 0 }
  added_steps(poses[..last], radius, tolerance)
    + (steps_between(poses[last - 1], poses[last], radius, tolerance) else 1)
    - 1
}
