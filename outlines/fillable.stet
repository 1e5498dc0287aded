// Judges the corners that a still stroke returns. They aren't on the grid, and floats can show a
// far thinner nib than it can, so their area is worked out exactly.

import big { Integer }
import ../geometry/grid { Grid, Point }
import ../geometry/products { exact_product }
import ./convex { is_flat, rounding_slack }

// Whether the corners run counterclockwise around some area. The grid is the stroke's.
pub fn is_fillable(corners: [Point], grid: Grid) -> Bool {
  if corners.size < 3 { return false }

  var area = Integer.from_int(0), is_dented = false
  for index in 2..corners.size {
    triangle = exact_area(corners[0], corners[index - 1], corners[index])
    if triangle.sign() < 0 { is_dented = true }
    area = area.add(triangle)
  }

  // A dent in a nib that's as thin as rounding may go right through it. That leaves a loop which
  // runs clockwise, even if the whole area is positive.
  area.sign() > 0
    and not (is_dented and is_flat(corners.map(corner => grid.nearest(corner)), rounding_slack))
}

// Twice a triangle's area. It's positive if the corners run counterclockwise.
fn exact_area(a: Point, b: Point, c: Point) -> Integer {
  exact_cross(a, b).add(exact_cross(b, c)).add(exact_cross(c, a))
}

fn exact_cross(a: Point, b: Point) -> Integer {
  exact_product(a.x, b.y).sub(exact_product(a.y, b.x))
}
