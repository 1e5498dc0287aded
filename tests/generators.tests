// Makes random drawings, and measures their borders.

import math { tau }
import random { Rng }
import vectors { vec2 }
import ../penstroke { Nib, Point, Pose, Shape, Stroke }
import ./figures { uneven_ellipse }
import ./helpers { nib_of, through }
import ./model { Pair }

// This suits the size of a random stroke.
pub const tolerance = 4.0

// Adding this to a drawing makes the spacing 1, so that rounding is large enough to see.
pub fn far_dot() -> Stroke {
  Stroke { nib: nib_of([(0, 0), (64, 0), (0, 64)]), poses: [Pose { x: 3e15, y: 0.0 }] }
}

pub const integer_nibs: List<List<Pair>> = [
  [(-1, -1), (1, -1), (1, 1), (-1, 1)],
  [(0, 0), (3, 0), (3, 2), (0, 2)],
  [(0, -2), (2, 0), (0, 2), (-2, 0)],
  [(0, 0), (4, 0), (0, 4)],
  [(0, 0), (5, 1), (1, 5)],
]

// There are so few places that sides often overlap, and corners often touch.
pub fn integer_drawing(edit rng: Rng) -> List<(List<Pair>, List<Pair>)> {
  (kinds, unit, size) = (rng.between(1, 5), rng.between(1, 4), rng.between(2, 4))
  List.filled_by(rng.between(1, 12), _ => {
    var place = (rng.between(-size, size) * unit, rng.between(-size, size) * unit)
    route = List.filled_by([1, 1, 2, 5][rng.below(4)], _ => {
      (x, y) = [(1, 0), (0, 1), (1, 0), (0, 1), (1, 1), (-2, 1)][rng.below(6)]
      stride = rng.between(-2, 2) * unit
      place = (place.0 + x * stride, place.1 + y * stride)
      place
    })

    (copy integer_nibs[rng.below(kinds)], route)
  })
}

pub fn strokes_of(drawing: [(List<Pair>, List<Pair>)]) -> List<Stroke> {
  drawing.map(((corners, route)) => through(route, nib_of(corners)))
}

// The nib is at least 40 units wide. Some strokes are still, and some turn or taper to nothing.
pub fn random_stroke(edit rng: Rng) -> Stroke {
  (count, length) = (rng.between(4, 6), [50.0, 200.0][rng.below(2)])
  nib = Nib(uneven_ellipse(edit rng, count, length, 40.0, jitter: 0.3))
  var pose = Pose { x: 300.0 * rng.normal(), y: 300.0 * rng.normal(), angle: tau * rng.float() }
  var poses: List<Pose> = [pose]
  for _ in 0..rng.below(5) {
    stride = [0.0, 1.0, 400.0, 400.0][rng.below(4)]
    pose.x += stride * rng.normal()
    pose.y += stride * rng.normal()
    pose.angle += [0.0, 0.001, 1.0][rng.below(3)] * rng.normal()
    pose.scale = [1.0, 1.0, 1.0 + rng.float(), 0.0, 0.002 * rng.float()][rng.below(5)]
    poses.push(pose)
  }

  Stroke { nib, poses }
}

// Some strokes are all but copies of others, so that many sides run within rounding of each other.
pub fn random_drawing(edit rng: Rng) -> List<Stroke> {
  var strokes = List.filled_by(rng.between(1, 4), _ => random_stroke(edit rng))
  for _ in 0..rng.below(3) {
    (original, blur) = (copy strokes[rng.below(strokes.size)], [1e-13, 1.0][rng.below(2)])
    poses = original.poses.map(pose => Pose { ..pose, x: pose.x + blur * rng.normal() })
    strokes.push(Stroke { ..original, poses })
  }

  if rng.chance(0.7) { strokes.push(far_dot()) }
  strokes
}

// It's never too fine, even with `far_dot`. Small whole ones make many halves.
pub fn random_unit(edit rng: Rng) -> F64 {
  [F64(rng.between(1, 4)), 1.0 + rng.float(), 300.0.pow(rng.float())][rng.below(3)]
}

pub fn spot_near(edit rng: Rng, contours: [List<Point>], distance: F64) -> Point {
  contour = contours[rng.below(contours.size)]
  index = rng.below(contour.size)
  along = [0.0, rng.float()][rng.below(2)]
  contour[index].mix(contour[(index + 1) % contour.size], along)
    + vec2(rng.normal(), rng.normal()) * distance
}

pub fn spacing_of(strokes: [Stroke]) -> F64 {
  var reach = 0.0
  for stroke in strokes.filter(one => one.poses.any(pose => pose.scale > 0.0)) {
    for pose in stroke.poses {
      for corner in stroke.nib.corners {
        reach = max(reach, max(pose.x.abs(), pose.y.abs()) + pose.scale * corner.x.hypot(corner.y))
      }
    }
  }

  max(1.0.ldexp(reach.frexp().1 - 52), 5e-324)
}

pub fn contours_of(shapes: [Shape]) -> List<List<Point>> {
  shapes.flat_map(shape => shape.holes + [shape.outer])
}

// In a small drawing, a true corner that's this near an integer is one.
pub fn has_integer_corners(shapes: [Shape]) -> Bool {
  contours_of(shapes).join([]).all(corner => (corner.map(F64.round) - corner).length() < 1e-9)
}
