// Sorts a border into connected pieces of ink, each with its holes.

import ../geometry/grid { Node, comes_before, signed_area }
import ./merged { Merged }
import ./overlay { Overlay }

// A shape on the grid. It's exact if none of its corners had to be rounded.
pub data Piece { outer: List<Node>, holes: List<List<Node>> = [], is_exact: Bool }

pub fn contours_of(pieces: [Piece]) -> Merged {
  Merged { contours: pieces.flat_map(piece => piece.holes + [piece.outer]) }
}

// What a side bounds: the piece with some index, a pinhole in it, or an island in a pinhole.
type Role = piece(Int) | pinhole(Int) | island

// Each hole that `is_pinhole` picks is left out, and so is all that's inside it.
pub fn pieces_of<Failure>(
  overlay: Overlay,
  is_pinhole: fn([Node], Ring) -> Bool fails Failure,
) -> List<Piece> fails Failure {
  // Each ring is placed by what's below its first side, which belongs to an earlier ring.
  var rings = overlay.cycles().flat_map(cycle => rings_of(cycle, overlay))
  rings.sort_by_int(ring => ring.first_side)

  var roles = List<Role?>.filled(overlay.sides.size, none), pieces = List<Piece>()
  for ring in rings {
    first = overlay.sides[ring.first_side]
    below = first.below.map(side => roles[side] else panic("the ring below has been placed"))
    nodes = ring.sides.map(side => overlay.sides[side].start)
    is_outer = comes_before(first.line.from, first.line.to)
    role: Role = match below {
      some(:island) => :island
      some(:pinhole(_)) if is_outer => :island
      _ if is_outer => {
        pieces.push(Piece { outer: contour_of(nodes), is_exact: ring.is_exact })
        :piece(pieces.size - 1)
      }
      some(:piece(owner)) | some(:pinhole(owner)) if is_pinhole(nodes, ring) => :pinhole(owner)
      some(:piece(owner)) | some(:pinhole(owner)) => {
        pieces[owner].holes.push(contour_of(nodes))
        if not ring.is_exact { pieces[owner].is_exact = false }
        :piece(owner)
      }
      none => panic("there's ink below a hole")
    }

    for side in ring.sides { roles[side] = role }
  }

  pieces
}

// The indexes of a contour's sides. The least is that of its lower side from its first corner.
pub data Ring { sides: List<Int>, first_side: Int, is_exact: Bool }

// A cycle comes back to a node wherever a hole touches another contour of its shape. This cuts it
// there, so that no ring touches itself.
fn rings_of(cycle: [Int], overlay: Overlay) -> List<Ring> {
  var rings = List<Ring>(), path = List<Int>(), places = Map<Node, Int>()
  for index in cycle {
    side = overlay.sides[index]

    // A corner that was rounded may share its node with another that it doesn't touch.
    if not side.is_rounded { places[side.start] = path.size }
    path.push(index)

    // A cycle never crosses itself, so it doesn't come back to a ring that's been cut off.
    next = overlay.sides[side.next]
    is_last = side.next == cycle[0]
    if next.is_rounded and not is_last { continue }
    place = if is_last { 0 } else { places.get(next.start) else continue }
    sides = path.split_off(place)
    is_exact = not sides.any(at => overlay.sides[at].is_rounded)
    rings.push(Ring { first_side: sides.min() else panic("a ring has sides"), sides, is_exact })
  }

  rings
}

// Leaves out the nodes where a ring runs straight on, and starts at the first of the rest.
fn contour_of(ring: [Node]) -> List<Node> {
  first = ring.find_min_by(node => (node.x, node.y)) else panic("a ring has nodes")
  var corners = List<Node>()
  for at in first..first + ring.size {
    node = ring[at % ring.size]
    (before, after) = (ring[(at + ring.size - 1) % ring.size], ring[(at + 1) % ring.size])
    if signed_area(before, node, after) != 0 { corners.push(node) }
  }

  corners
}
