// A still stroke returns a nib that can be filled, or is refused, however thin or far away it is.

import big { Integer }
import math { tau }
import random { Rng }
import vectors { vec2 }
import ../penstroke { Nib, Point, Pose, outline }
import ./figures { uneven_ellipse }
import ./model { exact_winding }

fn random_ellipse(edit rng: Rng, length: F64, thickness: F64) -> List<Point> {
  count = [3, 4, 6, 40][rng.below(4)]
  uneven_ellipse(edit rng, count, length / 2.0, thickness / 2.0, jitter: 0.8)
}

// Adds up the strips below the sides, exactly. The corners are about 2^exponent in size.
fn area_sign(corners: [Point], exponent: Int) -> Int {
  whole = corners.map(corner => [corner.x, corner.y].map(value => {
    scaled = value.ldexp(400 - exponent)
    expect scaled == scaled.round()
    Integer.from_float(scaled) else panic("the corners are finite")
  }))

  var area = Integer.from_int(0)
  for index, from in whole {
    to = whole[(index + 1) % whole.size]
    area = area.add(from[0].sub(to[0]).mul(from[1].add(to[1])))
  }

  area.sign()
}

test "a still stroke runs counterclockwise around some ink, or is too thin" (seed: u64) {
  var rng = random.new(seed)
  for _ in 0..50 {
    exponent = [0, 0, 30, -600, -1040][rng.below(5)]
    (unit, thickness) = (1.0.ldexp(exponent), 0.1.pow(12.0 * rng.float()))
    center = vec2(rng.normal(), rng.normal()) * [0.0, 3.0][rng.below(2)]
    nib = Nib(random_ellipse(edit rng, 1.0, thickness).map(corner => corner + center))
    pose = Pose {
      x: unit * rng.normal() * [0.0, 1.0, 1e5][rng.below(3)],
      y: unit * rng.normal() * [0.0, 1.0, 1e5][rng.below(3)],
      angle: [0.0, tau * rng.float()][rng.below(2)],
      scale: unit * [1.0, 0.1.pow(9.0 * rng.float())][rng.below(2)],
    }

    corners = nib.at(pose)
    contours = outline(nib, List.filled(rng.between(1, 3), pose), 0.1) catch refusal {
      reach = max(pose.x.abs(), pose.y.abs()) + pose.scale * (center.length() + 0.5)
      spacing = max(reach.ldexp(-51), 5e-324)
      width = pose.scale * least_width(nib.corners)
      expect refusal == :nib_too_thin(0) and width <= 32.0 * spacing
      continue
    }

    expect contours == [corners] and area_sign(corners, exponent) == 1
  }
}

// A convex polygon is narrowest across one of its sides.
fn least_width(corners: [Point]) -> F64 {
  var least = F64.infinity()
  for index, from in corners {
    side = corners[(index + 1) % corners.size] - from
    var width = 0.0
    for corner in corners {
      width = max(width, side.cross(corner - from) / side.length())
    }

    least = min(least, width)
  }

  least
}

test "a still nib that's no thicker than rounding never counts against other ink" (seed: u64) {
  var rng = random.new(seed)
  for _ in 0..20 {
    // Floats are half a unit apart here, and the model counts in 64ths.
    nib = Nib(random_ellipse(edit rng, 2.0 + 100.0 * rng.float(), 0.01 + rng.float()))
    pose = Pose { x: 3e15, y: -3e15, angle: tau * rng.float() }
    contours = outline(nib, [pose], 0.1) catch :nib_too_thin(0) { continue }
    ring = contours[0].map(corner => {
      offset = (corner - vec2(pose.x, pose.y)) * 64.0
      (offset.x.to_int() else panic("it's near"), offset.y.to_int() else panic("it's near"))
    })

    for index, from in ring {
      to = ring[(index + 1) % ring.size]
      for share in 0..8 {
        x = from.0 + (to.0 - from.0) * share / 8 + rng.between(-1, 1)
        y = from.1 + (to.1 - from.1) * share / 8 + rng.between(-1, 1)
        expect exact_winding([ring], (x, y)) >= 0
      }
    }
  }
}
