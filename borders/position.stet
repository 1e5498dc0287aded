// Edges cross between the grid's nodes. This holds such points exactly, so that there's never any
// doubt about which comes first, or which side of an edge one is on.

import ../geometry/grid { Edge, Node, signed_area }
import ./coarseness { Coarseness }

// No two edges on the grid have a larger cross product.
type Denominator = i128 where 1 <= it <= 1 << 109

// A point that's past a node by x_part / per and y_part / per, which are both less than 1.
pub data Position { node: Node, x_part: i128 = 0, y_part: i128 = 0, per: Denominator = 1 }
  where 0 <= x_part < per and 0 <= y_part < per

// The coordinates, times `per`.
spec fn Position.x(self) -> Int { @node.x * @per + @x_part }
spec fn Position.y(self) -> Int { @node.y * @per + @y_part }

// Twice the area of the triangle that it makes with an edge, times `per`.
spec fn Position.area_with(self, edge: Edge) -> Int {
  (edge.to.x - edge.from.x) * (@y() - edge.from.y * @per)
    - (edge.to.y - edge.from.y) * (@x() - edge.from.x * @per)
}

spec fn sign_of(value: Int) -> Int {
  if value > 0 { 1 } else if value < 0 { -1 } else { 0 }
}

pub fn Position.is_node(self) -> Bool { @x_part == 0 and @y_part == 0 }
pub fn Position.is_at(self, node: Node) -> Bool { @is_node() and @node == node }

pub fn is_sooner(one: Position, other: Position) -> Bool { one.compare(other) < 0 }

// Orders positions by x, and then by y. It's negative if this one comes first, and 0 for a tie.
pub fn Position.compare(self, other: Position) -> Int {
  spec x_gap = @x() * other.per - other.x() * @per
  spec y_gap = @y() * other.per - other.y() * @per
  claim sign_of(result) == sign_of(if x_gap != 0 { x_gap } else { y_gap })

  if @node.x != other.node.x { return @node.x - other.node.x }
  by_x = compare_fractions(@x_part, @per, other.x_part, other.per)
  if by_x != 0 { return by_x }
  if @node.y != other.node.y { return @node.y - other.node.y }
  compare_fractions(@y_part, @per, other.y_part, other.per)
}

fn compare_fractions(
  part: i128,
  per: Denominator,
  other_part: i128,
  other_per: Denominator,
) -> Int {
  require 0 <= part < per, 0 <= other_part < other_per

  claim result == sign_of(part * other_per - other_part * per)

  if per == other_per or part == 0 or other_part == 0 { return Int((part - other_part).sign()) }

  // `mul_div` would take a microsecond, and near copies of one path need this at every crossing.
  ((high, low), (other_high, other_low)) =
    (product_of(part, other_per), product_of(other_part, per))
  Int(if high != other_high { (high - other_high).sign() } else { (low - other_low).sign() })
}

// Splitting a part at this unit keeps its product with a length or a limb within an i128.
const limb = 1 << 55
const two_limbs: i128 = 1 << 110

// Returns the high and low halves of a product that may not fit.
fn product_of(part: i128, per: Denominator) -> (i128, i128) {
  require 0 <= part <= 1 << 109

  claim result.0 * two_limbs + result.1 == part * per and 0 <= result.1 < two_limbs

  (part_high, part_low, per_high, per_low) = (part / limb, part % limb, per / limb, per % limb)
  middle = part_high * per_low + part_low * per_high
  low = part_low * per_low + middle % limb * limb
  (part_high * per_high + middle / limb + low / two_limbs, low % two_limbs)
}

// The most that two nodes can differ by, in x or in y.
type Length = Int where -(1 << 54) <= it <= 1 << 54

const base = 1 << 16

// Returns the quotient and the remainder of `length * part / per`, whose product may not fit. It's
// a long division, since `mul_div` would take more time than all else that a crossing needs.
fn share_of(length: Length, part: i128, per: Denominator) -> (Int, i128) {
  require 0 <= part <= per

  claim result.0 * per + result.1 == length * part and 0 <= result.1 < per

  // The product for two short edges does fit.
  if part.checked_mul(length) is some(product) {
    share = product.floor_div(per)
    return (Int(share), product - share * per)
  }

  var whole = 0, rest = i128(0)
  for digit in [length >> 48, (length >> 32) & 0xffff, (length >> 16) & 0xffff, length & 0xffff] {
    rest = rest * base + digit * part
    quotient = rest.floor_div(per)
    (whole, rest) = (whole * base + Int(quotient), rest - quotient * per)
  }

  (whole, rest)
}

// Returns 1 if the position is to the left of the edge's line, -1 if it's to the right, and 0 if
// it's on the line.
pub fn Position.side_of(self, edge: Edge) -> Int {
  claim result == sign_of(@area_with(edge))

  (width, height) = (edge.to.x - edge.from.x, edge.to.y - edge.from.y)
  area = signed_area(edge.from, edge.to, @node)
  prove @area_with(edge) == area * @per + width * @y_part - height * @x_part

  // The parts add less than the edge's width and height.
  prove -width.abs() * @per <= width * @y_part <= width.abs() * @per
  prove -height.abs() * @per <= height * @x_part <= height.abs() * @per
  if @is_node() or area.abs() > width.abs() + height.abs() { return Int(area.sign()) }

  low = area * (@per % limb) + width * (@y_part % limb) - height * (@x_part % limb)
  high = area * (@per / limb) + width * (@y_part / limb) - height * (@x_part / limb) + low / limb

  // What's left of the low limb is too small to outweigh the high one.
  prove @area_with(edge) == high * limb + low % limb
  Int(if high != 0 { high.sign() } else { (low % limb).sign() })
}

spec fn straddles(edge: Edge, line: Edge) -> Bool {
  (start, end) =
    (signed_area(line.from, line.to, edge.from), signed_area(line.from, line.to, edge.to))
  start < 0 < end or end < 0 < start
}

// Returns the point where two edges cross, if each has its ends on opposite sides of the other.
pub fn crossing_of(one: Edge, other: Edge) -> Position? {
  claim (result is not none) == (straddles(one, other) and straddles(other, one))
  claim if result is some(crossing) {
    crossing.area_with(one) == 0 and crossing.area_with(other) == 0
  }

  start = signed_area(other.from, other.to, one.from)
  end = signed_area(other.from, other.to, one.to)
  if start.sign() * end.sign() >= 0 { return none }
  other_start = signed_area(one.from, one.to, other.from)
  if other_start.sign() * signed_area(one.from, one.to, other.to).sign() >= 0 { return none }

  per = (start - end).abs()
  (x, x_part) = share_of(one.to.x - one.from.x, start.abs(), per)
  (y, y_part) = share_of(one.to.y - one.from.y, start.abs(), per)
  Position { node: Node { x: one.from.x + x, y: one.from.y + y }, x_part, y_part, per }
}

// Returns the nearest node of a grid whose spacing is `coarseness` times this one's. Halves round
// up, so each node takes a square cell that includes its left and lower sides.
pub fn Position.rounded(self, coarseness: Coarseness) -> Node {
  require coarseness.is_whole()

  spec cell = coarseness.whole * @per
  claim -cell <= 2 * (@x() - result.x * cell) < cell
  claim -cell <= 2 * (@y() - result.y * cell) < cell

  Node {
    x: nearest_multiple(@node.x, @x_part, @per, coarseness.whole),
    y: nearest_multiple(@node.y, @y_part, @per, coarseness.whole),
  }
}

// Returns how many times `unit` comes nearest to `whole + part / per`.
fn nearest_multiple(whole: Int, part: i128, per: Denominator, unit: Int) -> Int {
  require 0 <= part < per, unit >= 1

  claim -unit * per <= 2 * (whole * per + part - result * unit * per) < unit * per

  halves = 2 * whole + if 2 * part >= per { 1 } else { 0 }
  count = (halves + unit).floor_div(2 * unit)
  prove -unit * per <= (halves - 2 * count * unit) * per <= (unit - 1) * per
  count
}
