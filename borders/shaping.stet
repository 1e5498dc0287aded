// Sorts a border into shapes, each with its holes.

import big { Integer }
import ../geometry/grid { Coordinate, Grid, Node, Point, comes_before, signed_area }
import ../geometry/products { exact_product }
import ./merged { Merged }
import ./overlay { Overlay }
import ./position { Position }

// One connected piece of ink. The outer contour runs counterclockwise, and the holes clockwise.
pub data Shape { outer: List<Point>, holes: List<List<Point>> }

pub spec fn has_whole_corners(shape: Shape) -> Bool {
  is_whole_contour(shape.outer) and every hole in shape.holes { is_whole_contour(hole) }
}

spec fn is_whole_contour(contour: [Point]) -> Bool {
  every corner in contour { is_integer(corner.x) and is_integer(corner.y) }
}

spec fn is_integer(value: F64) -> Bool {
  any integer: Coordinate { value == F64(integer) }
}

// A shape on the grid. It's exact if none of its corners had to be rounded.
data Piece { outer: List<Node>, holes: List<List<Node>> = [], is_exact: Bool }

// A hole that encloses less than `min_hole_area` is filled.
// That area is in the drawing's measure, where a length of 1 between the result's points is `unit`.
pub fn shapes_of(ink: Merged, grid: Grid, min_hole_area: F64, unit: F64 = 1.0) -> List<Shape> {
  claim if grid.spacing == 1.0 {
    every shape in result { has_whole_corners(shape) }
  }

  limit = in_half_cells(min_hole_area, grid.spacing * unit)
  pieces = pieces_of(ink.overlay(), (hole, _) => encloses_less(hole, limit))
  pieces.sorted_by(piece => sort_key(piece.outer)).map(piece => Shape {
    outer: points_of(piece.outer, grid),
    holes: piece.holes.sorted_by(hole => sort_key(hole)).map(hole => points_of(hole, grid)),
  })
}

// Returns the ink without the holes and islands that `shapes_of` would leave out.
pub fn filled(take ink: Merged, grid: Grid, min_hole_area: F64) -> Merged {
  if min_hole_area == 0.0 { return ink }
  limit = in_half_cells(min_hole_area, grid.spacing)
  contours_of(pieces_of(ink.overlay(), (hole, _) => encloses_less(hole, limit)))
}

// Returns a border's true contours, if all the corners that its pinholes leave are on the grid.
// Rounding the pinholes first would bend any side that passes near a corner, even far from them.
pub fn exact_once_filled(overlay: Overlay, grid: Grid, min_hole_area: F64) -> Merged? {
  if min_hole_area == 0.0 or overlay.is_exact() { return none }
  limit = in_half_cells(min_hole_area, grid.spacing)
  fine_limit = in_half_cells(min_hole_area, grid.spacing.ldexp(-fine_bits))
  var may_be_exact = true
  pieces = pieces_of(overlay, (hole, ring) => {
    if encloses_less(hole, limit) { return true }
    if ring.is_exact or not may_be_exact { return false }

    // Rounding may have enlarged it. If not, it stays, and no other hole needs this slow check.
    corners = ring.sides.map(side => overlay.true_end(overlay.sides[side]))
    may_be_exact = true_area(corners).compare(fine_limit) < 0
    may_be_exact
  })

  if pieces.all(piece => piece.is_exact) { contours_of(pieces) } else { none }
}

fn contours_of(pieces: [Piece]) -> Merged {
  Merged { contours: pieces.flat_map(piece => piece.holes + [piece.outer]) }
}

// What a side bounds: the piece with some index, a pinhole in it, or an island in a pinhole.
type Role = piece(Int) | pinhole(Int) | island

fn pieces_of(overlay: Overlay, is_pinhole: fn([Node], Ring) -> Bool) -> List<Piece> {
  // Each ring is placed by what's below its first side, which belongs to an earlier ring.
  var rings = overlay.cycles().flat_map(cycle => rings_of(cycle, overlay))
  rings.sort_by_int(ring => ring.first_side)

  var roles = List<Role?>.filled(overlay.sides.size, none), pieces = List<Piece>()
  for ring in rings {
    first = overlay.sides[ring.first_side]
    below = first.below.map(side => roles[side] else panic("the ring below has been placed"))
    nodes = ring.sides.map(side => overlay.sides[side].start)
    is_outer = comes_before(first.line.from, first.line.to)
    role: Role = match below {
      some(:island) => :island
      some(:pinhole(_)) if is_outer => :island
      _ if is_outer => {
        pieces.push(Piece { outer: contour_of(nodes), is_exact: ring.is_exact })
        :piece(pieces.size - 1)
      }
      some(:piece(owner)) | some(:pinhole(owner)) if is_pinhole(nodes, ring) => :pinhole(owner)
      some(:piece(owner)) | some(:pinhole(owner)) => {
        pieces[owner].holes.push(contour_of(nodes))
        if not ring.is_exact { pieces[owner].is_exact = false }
        :piece(owner)
      }
      none => panic("there's ink below a hole")
    }

    for side in ring.sides { roles[side] = role }
  }

  pieces
}

// The indexes of a contour's sides. The least is that of its lower side from its first corner.
data Ring { sides: List<Int>, first_side: Int, is_exact: Bool }

// A cycle comes back to a node wherever a hole touches another contour of its shape. This cuts it
// there, so that no ring touches itself.
fn rings_of(cycle: [Int], overlay: Overlay) -> List<Ring> {
  var rings = List<Ring>(), path = List<Int>(), places = Map<Node, Int>()
  for index in cycle {
    side = overlay.sides[index]

    // A corner that was rounded may share its node with another that it doesn't touch.
    if not side.is_rounded { places[side.start] = path.size }
    path.push(index)

    // A cycle never crosses itself, so it doesn't come back to a ring that's been cut off.
    next = overlay.sides[side.next]
    is_last = side.next == cycle[0]
    if next.is_rounded and not is_last { continue }
    place = if is_last { 0 } else { places.get(next.start) else continue }
    sides = path.split_off(place)
    is_exact = not sides.any(at => overlay.sides[at].is_rounded)
    rings.push(Ring { first_side: sides.min() else panic("a ring has sides"), sides, is_exact })
  }

  rings
}

// Leaves out the nodes where a ring runs straight on, and starts at the first of the rest.
fn contour_of(ring: [Node]) -> List<Node> {
  first = ring.find_min_by(node => (node.x, node.y)) else panic("a ring has nodes")
  var corners = List<Node>()
  for at in first..first + ring.size {
    node = ring[at % ring.size]
    (before, after) = (ring[(at + ring.size - 1) % ring.size], ring[(at + 1) % ring.size])
    if signed_area(before, node, after) != 0 { corners.push(node) }
  }

  corners
}

// No two contours share a side, so two corners are enough to put them in order.
fn sort_key(contour: [Node]) -> (Int, Int, Int, Int) {
  (contour[0].x, contour[0].y, contour[1].x, contour[1].y)
}

// Returns the fewest halves of a square cell that make up an area.
fn in_half_cells(area: F64, cell_width: F64) -> Integer {
  exact_product(area, 2.0).div_rounded(exact_product(cell_width, cell_width), :ceiling)
    else panic("a cell has some width")
}

fn encloses_less(hole: [Node], half_cells: Integer) -> Bool {
  // The whole area fits, but the sum may wrap on its way around a long spiral.
  var doubled = i128(0)
  for index in 2..hole.size {
    doubled = doubled +% signed_area(hole[0], hole[index], hole[index - 1])
  }

  Integer.from_i128(doubled).compare(half_cells) < 0
}

// A true area is measured in cells that are 2^32 times as fine as the grid's.
const fine_bits = 32

// Returns the nearest number of halves of those cells. The corners are taken to far more places
// than that, so an area that's just the least isn't taken for less.
fn true_area(hole: [Position]) -> Integer {
  places = 128
  corners = hole.map(corner => {
    per = Integer.from_i128(corner.per)
    [(corner.node.x, corner.x_part), (corner.node.y, corner.y_part)].map(((whole, part)) => {
      per.mul_int(whole).add(Integer.from_i128(part)).shl(places).div_rounded(per, :floor)
        else panic("a denominator isn't 0")
    })
  })

  var doubled = Integer.from_int(0)
  for index, from in corners {
    to = corners[(index + 1) % corners.size]
    doubled = doubled.add(from[1].mul(to[0])).sub(from[0].mul(to[1]))
  }

  doubled.div_rounded(Integer.from_int(1).shl(2 * (places - fine_bits)), :half_even)
    else panic("a power of two isn't 0")
}

fn points_of(contour: [Node], grid: Grid) -> List<Point> {
  claim if grid.spacing == 1.0 { is_whole_contour(result) }

  contour.map(node => grid.point_at(node))
}
