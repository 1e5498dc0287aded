// Outlines are worked out on a very fine integer grid, where there's never any doubt about which
// side of a line a point is on.

import vectors { Vec2, vec2 }
import ../proofs/hull { is_nearly_between, rounding_stays_near }

pub type Point = Vec2<F64>

// Every integer in this range is also a float, so leaving the grid loses nothing.
const coordinate_limit = 1 << 53
const smallest_float = 5e-324

// This is 2^52. A grid that reaches so far has no node for an odd integer.
pub const reach_limit = 4_503_599_627_370_496.0

pub type Coordinate = Int where -coordinate_limit <= it <= coordinate_limit
pub data Node { x: Coordinate, y: Coordinate }
pub data Edge { from: Node, to: Node }

pub fn Edge.reversed(self) -> Edge { Edge { from: @to, to: @from } }

// Orders nodes by x, and then by y.
pub fn comes_before(one: Node, other: Node) -> Bool { (one.x, one.y) < (other.x, other.y) }

// This is the one panic that the proofs don't rule out, since the prover can't bound a sine or a
// float above 1e60. A grid has room for twice what's put on it.
pub fn off_the_grid() -> never { panic("the grid covers the whole stroke") }

pub fn Node.plus(self, offset: Node) -> Node {
  Node {
    x: Coordinate.of(@x + offset.x) else off_the_grid(),
    y: Coordinate.of(@y + offset.y) else off_the_grid(),
  }
}

pub fn Node.lower_left(self, other: Node) -> Node {
  Node { x: min(@x, other.x), y: min(@y, other.y) }
}

pub fn Node.upper_right(self, other: Node) -> Node {
  Node { x: max(@x, other.x), y: max(@y, other.y) }
}

pub fn Node.distance_to(self, other: Node) -> F64 {
  vec2(F64(other.x - @x), F64(other.y - @y)).length()
}

// Twice a triangle's area. It's positive if the corners run counterclockwise, and zero if they're
// on one line.
pub fn signed_area(a: Node, b: Node, c: Node) -> i128 {
  i128(b.x - a.x) * (c.y - a.y) - i128(b.y - a.y) * (c.x - a.x)
}

// Whether a polygon that should run counterclockwise has anything inside it.
pub fn has_area(corners: [Node]) -> Bool {
  claim if result {
    any index in 2..corners.size {
      signed_area(corners[0], corners[index - 1], corners[index]) > 0
    }
  }

  var area = i128(0)
  for index in 2..corners.size {
    // To overflow, it would have to wind around over 100,000 times, so it would be no nib.
    triangle = signed_area(corners[0], corners[index - 1], corners[index])
    area = area.checked_add(triangle) else return false
  }

  area > 0
}

// Whether a convex, counterclockwise polygon is sure to have a point that's more than `halves` half
// spacings inside it, in both x and y. That's so if its area is more than a rim that wide can hold.
pub fn has_depth(corners: [Node], halves: u8) -> Bool {
  first = corners.first() else return false
  var low = first, high = first, area = i128(0)
  for index in 1..corners.size {
    (low, high) = (low.lower_left(corners[index]), high.upper_right(corners[index]))
    triangle = signed_area(first, corners[index - 1], corners[index])
    area = area.checked_add(triangle) else return false
  }

  area > 0 and area >= i128(halves) * 2 * (high.x - low.x + high.y - low.y)
}

const whole_way = 1 << 52

// Returns a node that's a fraction of the way along a line. It's rounded to the line's right, so
// adding it to a counterclockwise polygon's side never makes the polygon smaller.
pub fn node_along(from: Node, to: Node, fraction: F64) -> Node {
  require 0.0 <= fraction <= 1.0

  claim signed_area(from, result, to) >= 0 and is_nearly_between(result, from, to)

  share = (fraction * F64(whole_way)).to_int(0, whole_way) else panic("a fraction is from 0 to 1")
  (width, height) = (to.x - from.x, to.y - from.y)
  x = part_of(width, share, rounds_up: height > 0)
  y = part_of(height, share, rounds_up: width < 0)

  // Rounding x doesn't move the node to the left.
  prove (x * whole_way - width * share) * height >= 0

  // Nor does rounding y.
  prove (y * whole_way - height * share) * width <= 0
  node = Node { x: from.x + x, y: from.y + y }
  proof rounding_stays_near(node, from, to, share, whole_way)
  node
}

fn part_of(length: Int, share: Int, rounds_up: Bool) -> Int {
  proved require 0 <= share <= whole_way

  claim min(length, 0) <= result <= max(length, 0)
  claim -whole_way < result * whole_way - length * share < whole_way
  claim if rounds_up {
    result * whole_way >= length * share
  } else {
    result * whole_way <= length * share
  }

  Int((i128(length) * share + if rounds_up { whole_way - 1 } else { 0 }).floor_div(whole_way))
}

// The spacing is a power of two, so that integers, halves and so on are on the grid.
pub type Grid { pub readonly spacing: F64 }

pub const integer_grid = Grid { spacing: 1.0 }

// Returns the finest grid that holds coordinates up to `reach`, with as much again to spare for
// rounding.
pub fn Grid.covering(reach: F64) -> Grid {
  claim if 1e-14 <= reach <= 1e45 { 1e-30 <= result.spacing <= 4.5e-16 * reach }
  claim if 1.0 <= reach < reach_limit { result.spacing <= 1.0 }

  (_, exponent) = reach.frexp()
  top_bit = 1.0.ldexp(exponent - 1)
  prove if 1e-14 <= reach <= 1e45 { 5e-15 <= top_bit <= reach }
  prove if 1 <= exponent <= 52 { top_bit <= reach_limit / 2.0 }
  Grid { spacing: max(top_bit / F64(1 << 51), smallest_float) }
}

pub fn Grid.nearest(self, point: Point) -> Node {
  Node { x: @coordinate_of(point.x), y: @coordinate_of(point.y) }
}

fn Grid.coordinate_of(self, value: F64) -> Coordinate {
  claim F64(result) == (value / @spacing).round()

  (value / @spacing).round().to_int(-coordinate_limit, coordinate_limit) else off_the_grid()
}

// Like `nearest`, but halves round up, as they do for all of a border's corners. If they didn't all
// round alike, two strokes that share a side could come apart.
pub fn Grid.cell_of(self, point: Point) -> Node {
  node = @nearest(point)
  excess = point / @spacing - vec2(F64(node.x), F64(node.y))
  node.plus(Node { x: if excess.x == 0.5 { 1 } else { 0 }, y: if excess.y == 0.5 { 1 } else { 0 } })
}

pub fn Grid.point_at(self, node: Node) -> Point { vec2(F64(node.x), F64(node.y)) * @spacing }

pub fn Grid.has(self, point: Point) -> Bool { @point_at(@nearest(point)) == point }
