// Judges the corners that a still stroke returns. They aren't on the grid, and floats can show a
// far thinner nib than it can, so their area is worked out exactly.

import big { Integer }
import ./convex { is_flat, rounding_slack }
import ../geometry/grid { Grid }
import ./nib { Point }

// Whether the corners run counterclockwise around some area. The grid is the stroke's.
pub fn is_fillable(corners: [Point], grid: Grid) -> Bool {
  if corners.size < 3 { return false }

  var area = Integer.from_int(0), is_dented = false
  for index in 2..corners.size {
    triangle = exact_area(corners[0], corners[index - 1], corners[index])
    if triangle.sign() < 0 { is_dented = true }
    area = area.add(triangle)
  }

  // A dent in a nib that's as thin as rounding may go right through it. That leaves a loop which
  // runs clockwise, even if the whole area is positive.
  area.sign() > 0
    and not (is_dented and is_flat(corners.map(corner => grid.nearest(corner)), rounding_slack))
}

// Twice a triangle's area. It's positive if the corners run counterclockwise.
fn exact_area(a: Point, b: Point, c: Point) -> Integer {
  exact_cross(a, b).add(exact_cross(b, c)).add(exact_cross(c, a))
}

fn exact_cross(a: Point, b: Point) -> Integer {
  exact_product(a.x, b.y).sub(exact_product(a.y, b.x))
}

// In units of the smallest float, squared. This avoids `Integer.mul`, whose recursion isn't proved
// to fit on the stack.
pub fn exact_product(a: F64, b: F64) -> Integer {
  ((a_digits, a_shift), (b_digits, b_shift)) = (split(a), split(b))
  Integer.from_i128(i128(a_digits) * b_digits).shl(a_shift + b_shift)
}

// A finite float is the smallest one times `digits << shift`. This returns those two numbers.
fn split(value: F64) -> (Int, Int) {
  bits = value.bits()
  (exponent, fraction) = (Int((bits >> 52) & 0x7ff), Int(bits & ((1 << 52) - 1)))
  digits = if exponent == 0 { fraction } else { fraction + (1 << 52) }
  (if value < 0.0 { -digits } else { digits }, max(exponent - 1, 0))
}
