// Short ways to write out the tests' nibs, strokes and contours.

import vectors { vec2 }
import ../geometry/grid { Node, Point }
import ../penstroke { Nib, Pose, Shape, Stroke }

pub fn points(pairs: [(Int, Int)]) -> List<Point> { pairs.map(((x, y)) => vec2(F64(x), F64(y))) }

pub fn nib_of(pairs: [(Int, Int)]) -> Nib { Nib(points(pairs)) }

pub fn square() -> Nib { nib_of([(-1, -1), (1, -1), (1, 1), (-1, 1)]) }

pub const two_by_two: List<(Int, Int)> = [(0, 0), (2, 0), (2, 2), (0, 2)]

pub fn bar(length: F64, thickness: F64) -> Nib {
  Nib([vec2(0.0, 0.0), vec2(length, 0.0), vec2(length, thickness), vec2(0.0, thickness)])
}

pub fn through(route: [(Int, Int)], nib: Nib = square()) -> Stroke {
  Stroke { nib, poses: route.map(((x, y)) => Pose { x: F64(x), y: F64(y) }) }
}

pub fn shape(outer: [(Int, Int)], holes: [List<(Int, Int)>] = []) -> Shape {
  Shape { outer: points(outer), holes: holes.map(hole => points(hole)) }
}

pub const origin = Pose { x: 0.0, y: 0.0 }

// Its border has a corner at (5/3, 1), and all the others are integers.
pub fn bent() -> Stroke { through([(10, 0), (0, 0), (3, 9)]) }

// The outer contour and the hole that the square leaves on a lap from (0, 0) by way of (10, 10).
pub const frame: List<(Int, Int)> = [(-1, -1), (11, -1), (11, 11), (-1, 11)]
pub const window: List<(Int, Int)> = [(1, 1), (1, 9), (9, 9), (9, 1)]

pub fn nodes(pairs: [(Int, Int)]) -> List<Node> { pairs.map(((x, y)) => Node { x, y }) }

pub fn box(left: Int, bottom: Int, right: Int, top: Int) -> List<Node> {
  nodes([(left, bottom), (right, bottom), (right, top), (left, top)])
}

// Returns contours as the model takes them.
pub fn scaled(contours: [List<Node>], factor: Int) -> List<List<(Int, Int)>> {
  contours.map(contour => contour.map(node => (node.x * factor, node.y * factor)))
}
