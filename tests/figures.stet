// Nibs and measures that the tests share with test/'s scripts, which can't import a .tests file.

import math { tau }
import random { Rng }
import vectors { vec2 }
import ../penstroke { Nib, Point }

pub fn thin_chisel() -> Nib {
  Nib([vec2(-1.5, -0.15), vec2(1.5, -0.15), vec2(1.5, 0.15), vec2(-1.5, 0.15)])
}

// Its corners are at even steps around (0, 0), and the first is `offset` steps from the x axis.
pub fn ellipse(count: Size, x_radius: F64, y_radius: F64, offset: F64 = 0.0) -> List<Point> {
  List.filled_by(count, index => on_ellipse(F64(index) + offset, count, x_radius, y_radius))
}

// Each corner has a random offset of its own, which is up to `jitter` steps.
pub fn uneven_ellipse(
  edit rng: Rng,
  count: Size,
  x_radius: F64,
  y_radius: F64,
  jitter: F64,
) -> List<Point> {
  List.filled_by(count, index => {
    on_ellipse(F64(index) + jitter * rng.float(), count, x_radius, y_radius)
  })
}

fn on_ellipse(steps: F64, count: Size, x_radius: F64, y_radius: F64) -> Point {
  angle = steps * tau / F64(count)
  vec2(x_radius * angle.cos(), y_radius * angle.sin())
}

// This is negative if the contour runs clockwise. Measuring from a corner keeps a sliver's digits.
pub fn area_of(contour: [Point]) -> F64 {
  var area = 0.0
  for index in 2..contour.size {
    area += (contour[index - 1] - contour[0]).cross(contour[index] - contour[0]) / 2.0
  }

  area
}

// Counts the edges that cross the line going right from the spot.
pub fn winding_at(contours: [List<Point>], spot: Point) -> Int {
  var count = 0
  for contour in contours {
    for index, from in contour {
      to = contour[(index + 1) % contour.size]
      side = (to - from).cross(spot - from)
      if from.y <= spot.y < to.y and side > 0.0 { count += 1 }
      if to.y <= spot.y < from.y and side < 0.0 { count -= 1 }
    }
  }

  count
}
