// The shapes that a caller gets back.

import ../geometry/grid { Coordinate, Grid, Node, Point }
import ./pieces { Piece }

// One connected piece of ink. The outer contour runs counterclockwise, and the holes clockwise.
pub data Shape { outer: List<Point>, holes: List<List<Point>> }

pub spec fn has_whole_corners(shape: Shape) -> Bool {
  is_whole_contour(shape.outer) and every hole in shape.holes { is_whole_contour(hole) }
}

spec fn is_whole_contour(contour: [Point]) -> Bool {
  every corner in contour { is_integer(corner.x) and is_integer(corner.y) }
}

spec fn is_integer(value: F64) -> Bool {
  any integer: Coordinate { value == F64(integer) }
}

// Puts the pieces and their holes in order, and takes them off the grid.
pub fn shapes_of(pieces: [Piece], grid: Grid) -> List<Shape> {
  claim if grid.spacing == 1.0 {
    every shape in result { has_whole_corners(shape) }
  }

  pieces.sorted_by(piece => sort_key(piece.outer)).map(piece => Shape {
    outer: points_of(piece.outer, grid),
    holes: piece.holes.sorted_by(hole => sort_key(hole)).map(hole => points_of(hole, grid)),
  })
}

// No two contours share a side, so two corners are enough to put them in order.
fn sort_key(contour: [Node]) -> (Int, Int, Int, Int) {
  (contour[0].x, contour[0].y, contour[1].x, contour[1].y)
}

fn points_of(contour: [Node], grid: Grid) -> List<Point> {
  claim if grid.spacing == 1.0 { is_whole_contour(result) }

  contour.map(node => grid.point_at(node))
}
