import vectors { vec2 }
import ../geometry/grid { Node, Point }
import ../outlines/nib { Nib }

pub fn points(pairs: [(Int, Int)]) -> List<Point> { pairs.map(((x, y)) => vec2(F64(x), F64(y))) }

pub fn nib_of(pairs: [(Int, Int)]) -> Nib { Nib(points(pairs)) }

pub fn nodes(pairs: [(Int, Int)]) -> List<Node> { pairs.map(((x, y)) => Node { x, y }) }

pub fn box(left: Int, bottom: Int, right: Int, top: Int) -> List<Node> {
  nodes([(left, bottom), (right, bottom), (right, top), (left, top)])
}

// Counts the edges that cross the line going right from the spot.
pub fn winding_at(contours: [List<Point>], spot: Point) -> Int {
  var count = 0
  for contour in contours {
    for index, from in contour {
      to = contour[(index + 1) % contour.size]
      side = (to - from).cross(spot - from)
      if from.y <= spot.y < to.y and side > 0.0 { count += 1 }
      if to.y <= spot.y < from.y and side < 0.0 { count -= 1 }
    }
  }

  count
}
