// A nib is judged by its whole shape, however finely its border is divided.

import math { tau }
import random { Rng }
import vectors { vec2 }
import ../penstroke { Nib, Point }
import ./figures { area_of, uneven_ellipse }

// Its corners run counterclockwise around an ellipse, which may be very thin.
fn random_polygon(edit rng: Rng) -> List<Point> {
  count = rng.between(3, 6)
  thickness = [1.0, 1e-3, 1e-6, 1e-11][rng.below(4)]
  tilt = [0.0, rng.float() * tau][rng.below(2)]
  uneven_ellipse(edit rng, count, 1.0, thickness, jitter: 0.5)
    .map(corner => corner.rotate(vec2(tilt.cos(), tilt.sin())))
}

// Replaces each corner with a cluster, which either rounds it off or follows its two sides.
fn divided(edit rng: Rng, polygon: [Point]) -> List<Point> {
  (size, pieces) = (0.45 * 0.1.pow(16.0 * rng.float()), [1, 2, 8, 64][rng.below(4)])
  is_rounded = rng.chance(0.5)
  var border = List<Point>()
  for index, corner in polygon {
    start = corner.mix(polygon[(index + polygon.size - 1) % polygon.size], size)
    end = corner.mix(polygon[(index + 1) % polygon.size], size)
    for piece in 0..=pieces {
      time = F64(piece) / F64(pieces)
      border.push(
        if is_rounded {
          start.mix(corner, time).mix(corner.mix(end, time), time)
        } else {
          corner.mix(if time < 0.5 { start } else { end }, (2.0 * time - 1.0).abs())
        }
      )
    }
  }

  border
}

// Lists the same border from any of its corners, in either direction.
fn relisted(edit rng: Rng, border: [Point]) -> List<Point> {
  first = rng.below(border.size)
  corners = border[first..] + border[..first]
  if rng.chance(0.5) { corners } else { corners.reversed() }
}

test "a convex shape is accepted, and keeps its area, counterclockwise" (seed: u64) {
  var rng = random.new(seed)
  border = divided(edit rng, random_polygon(edit rng))
  nib = Nib(relisted(edit rng, border))
  expect (area_of(nib.corners) / area_of(border)).is_near(1.0, 0.001)
}

test "a shape with a notch is refused" (seed: u64) {
  var rng = random.new(seed)
  var polygon = random_polygon(edit rng)
  depth = [0.02, 0.5][rng.below(2)]
  polygon.insert(1, polygon[0].mix(polygon[1], 0.5).mix(polygon[2], depth))
  expect Nib(relisted(edit rng, divided(edit rng, polygon))) fails :not_convex
}

test "a line has no area" (seed: u64) {
  var rng = random.new(seed)
  ends = random_polygon(edit rng)[..2]
  expect Nib(relisted(edit rng, divided(edit rng, ends))) fails :no_area
}
