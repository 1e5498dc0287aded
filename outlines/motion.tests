import math { pi }

const start = Pose { x: 0.0, y: 0.0 }

test "a move that doesn't turn is one step, however fine the tolerance" {
  expect steps_between(start, Pose { x: 1e6, y: 5.0, scale: 40.0 }, 10.0, 1e-9) == 1
}

test "a tolerance that's 100 times finer takes 10 times the steps" {
  turned = Pose { ..start, angle: each(2.0, -2.0) }
  expect steps_between(start, turned, 8.0, 1.0) == 4
  expect steps_between(start, turned, 8.0, 0.01) == 40
}

expect steps_between(start, Pose { ..start, angle: 1e300 }, 1.0, 0.1) is none

test "halfway, each part of the pose has made half its change" {
  halfway = placement_between(start, Pose { x: 4.0, y: -2.0, angle: 3.0 * pi, scale: 2.0 }, 0.5)
  expect halfway == Placement { position: vec2(2.0, -1.0), heading: vec2(0.0, -1.0), scale: 1.5 }
}

test "a turn from a large angle is still smooth" {
  (from, to) = (Pose { ..start, angle: 1e16 }, Pose { ..start, angle: 1e16 + 2.0 })
  turned = direction(1e16).cross(placement_between(from, to, 0.05).heading)
  expect turned.is_near(0.1.sin(), 1e-12)
}
