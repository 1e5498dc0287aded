// Gives a border in whole numbers of a caller's unit.

import ./coarseness { Coarseness }
import ./grid { Grid, Node, integer_grid }
import ./nib { Point }
import ./shaping { Shape, has_whole_corners, is_integer, shapes_of }
import ./snapping { snapped }

// The contours have to be merged already. Holes are judged once they've been rounded.
pub fn shapes_in_units(
  contours: [List<Node>],
  grid: Grid,
  min_hole_area: F64,
  unit: F64,
) -> List<Shape> {
  require unit >= grid.spacing

  claim every shape in result { has_whole_corners(shape) }

  // A unit of 1 never changes a border that's all integers, even if its pinholes weren't.
  if unit == 1.0 and min_hole_area > 0.0 {
    shapes = shapes_of(contours, grid, min_hole_area)
    if shapes.all(is_whole) { return shapes }
  }

  coarseness = Coarseness.of_unit(unit, grid) else return []
  shapes_of(snapped(contours, coarseness), integer_grid, min_hole_area, unit)
}

fn is_whole(shape: Shape) -> Bool {
  claim if result { has_whole_corners(shape) }

  shape.outer.all(is_on_integers) and shape.holes.all(hole => hole.all(is_on_integers))
}

fn is_on_integers(corner: Point) -> Bool {
  claim if result { is_integer(corner.x) and is_integer(corner.y) }

  node = integer_grid.nearest(corner)
  corner.x == F64(node.x) and corner.y == F64(node.y)
}
