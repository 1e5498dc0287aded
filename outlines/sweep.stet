// Follows a polygon as its corners move, and traces the outline of what it covers.
//
// In each move, each side of the polygon passes over a strip, which is cut into triangles. Those
// where the side moved outward are inked. Every inked triangle runs counterclockwise, so it adds 1
// to the winding count inside it, and nothing is ever taken away. Those where the side moved inward
// need no ink, since the polygon has been there already.
//
// Only an edge between an inked triangle and a blank one is recorded, since the rest cancel out.
// That leaves the tracks of the leading corners, which lie between the sides that advance and those
// that retreat, and a side of the polygon wherever the lead passes from one corner to the next.
//
// A side that turns may advance at one end and retreat at the other. It's then split at its pivot,
// which leads as a corner does.
//
// The choice of pivots and diagonals decides how close and how tidy the outline is. Whatever they
// are, each triangle is inked by its exact area, so no choice can cut a hole.

part proofs/ceiling, proofs/slide

import ../geometry/grid { Edge, Node, node_along, signed_area }
import ../proofs/hull {
  HalfPlane, is_nearly_between, is_outside, is_well_outside, triangle_stays_within,
}
import ../proofs/winding {
  Offset, Spot, Time, cross, crossing, offset_of, offsets_follow_their_area, path_crossings,
  ray_crossing, total_winding, triangle_follows_its_area, triangle_winding, winding,
}
import ./contours { edge_crossings, edge_outflow, join_edges, outflow }

// One edge of a triangle, taken in the triangle's own direction.
pub data Face { from: Node, to: Node, is_inked: Bool }

// A side of the moving polygon, as the faces of the last triangles that it passed over.
type NibSide = whole(Face) | split(Face, Face)

// The faces of a strip that no other triangle has met yet. `start_track` leads from where the side
// began to `front`, and `end_track` leads back.
data Strip<Front: Plain> { start_track: Face, front: Front, end_track: Face }

// `edges` are those of the outline so far. The polygon's inked faces close them up.
pub type Sweep { sides: List<NibSide>, pub readonly edges: List<Edge> }
  claim is_ring(@sides) and every side in @sides { side.is_nearly_straight() }
  // The outline has no loose ends.
  claim every node: Node { outflow_of(@edges, @sides, node) == 0 }
  // There's never less ink than none, nor less than the polygon would have where it is now.
  claim every spot: Spot {
    ink_of(@edges, @sides, spot) >= max(0, @sides.sum(side => side.crossings(spot)))
  }
  claim every spot: Spot {
    ink_of(@edges, @sides, spot) >= winding(corners_of(@sides), spot)
  }

// The winding count that the outline would have at a spot, if the sweep were finished now.
pub spec fn Sweep.ink(self, spot: Spot) -> Int { ink_of(@edges, @sides, spot) }

pub spec fn Sweep.corners(self) -> [Node] { corners_of(@sides) }

// No side is left split by a turn.
pub spec fn Sweep.is_whole(self) -> Bool {
  every side in @sides { side is :whole(_) }
}

// The polygon grows from its first corner, which inks it as any other move would.
pub fn Sweep.new(corners: [Node]) -> Sweep {
  require not corners.is_empty()

  claim result.corners() == corners and result.is_whole()
  claim every spot: Spot { result.ink(spot) >= winding(corners, spot) }
  claim every spot: Spot {
    if is_outside(corners, corners, spot) { result.ink(spot) == 0 }
  }

  seed = NibSide.whole(empty_face(corners[0]))
  var sweep = Sweep { sides: List.filled(corners.size, seed), edges: [] }
  sweep.move_to(corners)
  sweep
}

fn empty_face(at: Node) -> Face { Face { from: at, to: at, is_inked: true } }

// Moves each corner in a straight line to its new place.
pub fn Sweep.move_to(edit self, corners: [Node]) {
  require not corners.is_empty(), corners.size == @sides.size

  claim @corners() == corners

  // No move takes ink away, and each one inks the polygon where it lands.
  claim every spot: Spot { @ink(spot) >= (old self).ink(spot) }
  claim every spot: Spot { @ink(spot) >= winding(corners, spot) }

  // It adds ink just where a side passes outward, and so none beyond the polygon's two places.
  claim every spot: Spot {
    @ink(spot) == (old self).ink(spot) + move_ink(old @sides, corners, corners.size, spot)
  }

  claim every spot: Spot {
    if is_well_outside((old self).corners(), corners, spot) { @ink(spot) == (old self).ink(spot) }
  } by {
    move_stays_near(old @sides, corners, spot)
  }

  // With no pivots to round, that holds right up to the hull.
  spec is_exact = needs_no_pivots(old @sides, corners)
  claim if is_exact { @is_whole() }
  claim every spot: Spot {
    if is_exact and is_outside((old self).corners(), corners, spot) {
      @ink(spot) == (old self).ink(spot)
    }
  } by {
    slide_stays_within(old @sides, corners, spot)
  }

  // A slide inks all that the polygon passes over.
  claim every spot: Spot {
    every time: Time {
      if is_slide(old @sides, corners) and 0 <= time.ticks <= spot.per {
        @ink(spot) >= winding(
          (old self).corners(),
          spot.seen_on_way((old self).corners()[0], corners[0], time),
        )
      }
    }
  } by {
    slide_covers_the_way(old @sides, corners, spot, time)
  }

  last = corners.size - 1
  closing = sweep_side(edit @edges, @sides[last], corners[last], corners[0])
  var track = closing.end_track
  for index in 0..last {
    invariant @sides.size == corners.size
    invariant every at in index..=last { @sides[at] == (old @sides)[at] }
    invariant every at in 0..index { @sides[at].runs(corners[at], corners[at + 1]) }
    invariant every at in 0..index { @sides[at].is_nearly_straight() }
    invariant if is_exact {
      every at in 0..index { @sides[at] is :whole(_) }
    }

    invariant track.from == corners[index] and track.to == (old @sides)[index].from()
    invariant every spot: Spot {
      @sides[..index].sum(side => side.crossings(spot))
        >= path_crossings(corners[..index + 1], spot)
    }

    invariant every spot: Spot {
      move_ink(old @sides, corners, index, spot)
          + side_ink((old @sides)[last], corners[last], corners[0], spot)
        == ink_of(@edges, @sides, spot)
          - ink_of(old @edges, old @sides, spot)
          + track.ink(spot)
          + closing.start_track.ink(spot)
          + closing.front.ink(spot)
          - @sides[last].ink(spot)
    }

    invariant every spot: Spot {
      is_gain(
        move_ink(old @sides, corners, index, spot)
          + side_ink((old @sides)[last], corners[last], corners[0], spot),
        @sides.sum(side => side.crossings(spot))
          - (old @sides).sum(side => side.crossings(spot))
          + track.crossings(spot)
          + closing.start_track.crossings(spot)
          + closing.front.crossings(spot)
          - @sides[last].crossings(spot),
      )
    }

    invariant every node: Node {
      outflow_of(@edges, @sides, node)
          + track.outflow(node)
          + closing.start_track.outflow(node)
          + closing.front.outflow(node)
        == @sides[last].outflow(node)
    }

    strip = sweep_side(edit @edges, @sides[index], corners[index], corners[index + 1])
    meet(edit @edges, track, strip.start_track)
    @sides[index] = strip.front
    track = strip.end_track
  }

  meet(edit @edges, track, closing.start_track)
  @sides[last] = closing.front
}

// The polygon as it is now. Its inked faces close the edges that have been recorded so far.
pub fn Sweep.faces(self) -> List<Face> {
  var faces = List<Face>()
  for side in @sides {
    match side {
      :whole(face) => faces.push(face)
      :split(first, second) => faces.extend([first, second])
    }
  }

  faces
}

pub fn Sweep.finish(take self) -> List<List<Node>> {
  claim every spot: Spot { total_winding(result, spot) == (old self).ink(spot) >= 0 }

  spec earlier = @edges
  spec sides = @sides
  var edges = take @edges
  for index, side in @sides {
    invariant every spot: Spot {
      edge_crossings(edges, spot) == ink_of(earlier, sides[..index], spot)
    }

    invariant every node: Node {
      edge_outflow(edges, node) == outflow_of(earlier, sides[..index], node)
    }

    match side {
      :whole(face) => record(edit edges, face)
      :split(first, second) => {
        record(edit edges, first)
        record(edit edges, second)
      }
    }
  }

  join_edges(edges)
}

// Moves a side so that it runs between `from` and `to`.
fn sweep_side(edit edges: List<Edge>, side: NibSide, from: Node, to: Node) -> Strip<NibSide> {
  proved require side.is_joined()

  claim result.front.runs(from, to) and result.start_track.runs(side.from(), from)
  claim result.end_track.runs(to, side.to()) and result.front.is_nearly_straight()
  claim if side is :whole(face)
      and (face.from == face.to or moves_alike(face.from, face.to, from, to)) {
    result.front is :whole(_)
  } by {
    sliding_side_stays_whole(side, from, to)
  }

  claim every spot: Spot { result.front.crossings(spot) >= crossing(from, to, spot) }
  claim every spot: Spot {
    side_ink(side, from, to, spot)
      == edge_crossings(edges, spot)
        - edge_crossings(old edges, spot)
        - side.ink(spot)
        + result.start_track.ink(spot)
        + result.front.ink(spot)
        + result.end_track.ink(spot)
  }

  claim every spot: Spot {
    is_gain(
      side_ink(side, from, to, spot),
      result.start_track.crossings(spot)
        + result.front.crossings(spot)
        + result.end_track.crossings(spot)
        - side.crossings(spot),
    )
  }

  claim every node: Node {
    edge_outflow(edges, node)
        + result.start_track.outflow(node)
        + result.front.outflow(node)
        + result.end_track.outflow(node)
      == edge_outflow(old edges, node) + side.outflow(node)
  }

  (first, second) = halves_of(side, from)
  pivot = pivot_of(first.from, first.to, second.to, from, to)
  if pivot is none and side is :whole(face) {
    strip = sweep_face(edit edges, face, from, to)
    return Strip {
      start_track: strip.start_track,
      front: NibSide.whole(strip.front),
      end_track: strip.end_track,
    }
  }

  middle = pivot else apex_of(first.from, second.to, from, to)
  proof triangle_follows_its_area(from, middle, to)
  start = sweep_face(edit edges, first, from, middle)
  end = sweep_face(edit edges, second, middle, to)
  meet(edit edges, start.end_track, end.start_track)
  front: NibSide = if middle == from {
    :whole(end.front)
  } else if middle == to {
    :whole(start.front)
  } else {
    :split(start.front, end.front)
  }

  Strip { start_track: start.start_track, front, end_track: end.end_track }
}

// Splits a side at its last pivot, as its start is about to move to `from`. If it had none, a pivot
// comes in at the end which stops doing what the whole side did.
fn halves_of(side: NibSide, from: Node) -> (Face, Face) {
  match side {
    :split(first, second) => (first, second)
    :whole(face) if face.is_inked == (signed_area(face.from, from, face.to) > 0) =>
      (face, empty_face(face.to))
    :whole(face) => (empty_face(face.from), face)
  }
}

// How far past the old side a pivot is put, in grid spacings. On the side itself, it would make a
// sliver that rounding could turn either way, which would add a hair to the outline or lead to the
// wrong diagonal.
const pivot_overshoot = 8.0

// Returns where the new side crosses the old one, if it does.
fn pivot_of(old_from: Node, old_pivot: Node, old_to: Node, from: Node, to: Node) -> Node? {
  claim if result is some(pivot) {
    signed_area(from, pivot, to) >= 0 and is_nearly_between(pivot, from, to)
  }

  start_lead = signed_area(old_from, from, old_to)
  end_lead = signed_area(old_from, to, old_to)
  if not are_opposite(start_lead, end_lead) { return none }
  old_start_lead = signed_area(from, old_from, to)
  if not are_opposite(old_start_lead, signed_area(from, old_to, to)) { return none }

  crossing = F64(start_lead) / F64(start_lead - end_lead)
  overshoot = pivot_overshoot * old_from.distance_to(old_to) / F64(start_lead - end_lead).abs()
  is_heading_for_start = are_opposite(old_start_lead, signed_area(from, old_pivot, to))
  fraction = if is_heading_for_start { crossing - overshoot } else { crossing + overshoot }
  if 0.0 < fraction < 1.0 { node_along(from, to, fraction) } else { none }
}

// Moves a face so that it runs between `from` and `to`.
fn sweep_face(edit edges: List<Edge>, face: Face, from: Node, to: Node) -> Strip<Face> {
  claim result.front.runs(from, to) and result.start_track.runs(face.from, from)
  claim result.end_track.runs(to, face.to)
  claim every spot: Spot {
    face_ink(face.from, face.to, from, to, spot)
      == edge_crossings(edges, spot)
        - edge_crossings(old edges, spot)
        - face.ink(spot)
        + result.start_track.ink(spot)
        + result.front.ink(spot)
        + result.end_track.ink(spot)
  }

  claim every spot: Spot {
    is_gain(
      face_ink(face.from, face.to, from, to, spot),
      result.start_track.crossings(spot)
        + result.front.crossings(spot)
        + result.end_track.crossings(spot)
        - face.crossings(spot),
    )
  }

  claim every node: Node {
    edge_outflow(edges, node)
        + result.start_track.outflow(node)
        + result.front.outflow(node)
        + result.end_track.outflow(node)
      == edge_outflow(old edges, node) + face.outflow(node)
  }

  // The near triangle lies against the old face, and the far one against the new.
  apex = apex_of(face.from, face.to, from, to)
  near_area = signed_area(face.from, apex, face.to)
  far_area = signed_area(from, to, if apex == from { face.to } else { face.from })
  proof triangle_follows_its_area(face.from, apex, face.to)
  proof triangle_follows_its_area(from, to, if apex == from { face.to } else { face.from })

  // A triangle with no area fills nothing, so it follows its neighbor and records no edge.
  is_near_inked = is_positive(near_area) else is_positive(far_area) else face.is_inked
  is_far_inked = is_positive(far_area) else is_near_inked

  meet(edit edges, face, Face { from: face.to, to: face.from, is_inked: is_near_inked })
  near_start = Face { from: face.from, to: apex, is_inked: is_near_inked }
  near_end = Face { from: apex, to: face.to, is_inked: is_near_inked }
  front = Face { from, to, is_inked: is_far_inked }
  if apex == from {
    meet(edit edges, near_end, Face { ..front, from: face.to, to: from })
    Strip { start_track: near_start, front, end_track: Face { ..front, from: to, to: face.to } }
  } else {
    meet(edit edges, near_start, Face { ..front, from: to, to: face.from })
    Strip { start_track: Face { ..front, from: face.from, to: from }, front, end_track: near_end }
  }
}

fn is_positive(area: i128) -> Bool? {
  if area == 0 { none } else { area > 0 }
}

// Chooses the diagonal that cuts a strip in two, and returns its end on the new side. That's one
// which stays inside the strip. Neither does if the strip crosses itself, even by a rounding error.
// The triangles then overlap outside it and add ink there, so the smaller pair is taken.
fn apex_of(old_from: Node, old_to: Node, from: Node, to: Node) -> Node {
  claim result == from or result == to

  (near, far) = (signed_area(old_from, from, old_to), signed_area(from, to, old_to))
  if not are_opposite(near, far) { return from }
  (other_near, other_far) = (signed_area(old_from, to, old_to), signed_area(from, to, old_from))
  if near.abs() + far.abs() <= other_near.abs() + other_far.abs() { from } else { to }
}

fn are_opposite(a: i128, b: i128) -> Bool { a < 0 < b or b < 0 < a }

// Takes the two faces of an edge that two triangles share.
fn meet(edit edges: List<Edge>, one: Face, other: Face) {
  proved require other.runs(one.to, one.from)

  claim every spot: Spot {
    edge_crossings(edges, spot) == edge_crossings(old edges, spot) + one.ink(spot) + other.ink(spot)
  }

  claim every node: Node {
    edge_outflow(edges, node)
      == edge_outflow(old edges, node) + one.outflow(node) + other.outflow(node)
  }

  if one.is_inked != other.is_inked {
    record(edit edges, if one.is_inked { one } else { other })
  }
}

fn record(edit edges: List<Edge>, face: Face) {
  claim every spot: Spot {
    edge_crossings(edges, spot) == edge_crossings(old edges, spot) + face.ink(spot)
  }

  claim every node: Node {
    edge_outflow(edges, node) == edge_outflow(old edges, node) + face.outflow(node)
  }

  if face.is_inked and face.from != face.to { edges.push(Edge { from: face.from, to: face.to }) }
}

// The claims above are written in terms of these definitions, which are never compiled.

// Whether a change in the ink at a spot is no loss, and keeps up with the change in the polygon's
// own winding count there.
spec fn is_gain(ink_change: Int, polygon_change: Int) -> Bool {
  ink_change >= 0 and ink_change >= polygon_change
}

// The ink that a face adds as it moves, which is that of its counterclockwise triangles.
spec fn face_ink(old_from: Node, old_to: Node, from: Node, to: Node, spot: Spot) -> Int {
  opaque
  apex = apex_of(old_from, old_to, from, to)
  max(0, triangle_winding(old_from, apex, old_to, spot))
    + max(0, triangle_winding(from, to, if apex == from { old_to } else { old_from }, spot))
}

// Where a side's two halves meet after a move, or none if it moves in one piece.
spec fn middle_of(side: NibSide, from: Node, to: Node) -> Node? {
  (first, second) = halves_of(side, from)
  pivot = pivot_of(first.from, first.to, second.to, from, to)
  if side is :whole(_) { pivot } else { pivot else apex_of(first.from, second.to, from, to) }
}

spec fn side_ink(side: NibSide, from: Node, to: Node, spot: Spot) -> Int {
  opaque
  middle = middle_of(side, from, to) else return face_ink(side.from(), side.to(), from, to, spot)
  (first, second) = halves_of(side, from)
  face_ink(first.from, first.to, from, middle, spot)
    + face_ink(second.from, second.to, middle, to, spot)
}

// The ink that the first `count` sides add, as they move to new corners.
spec fn move_ink(sides: [NibSide], corners: [Node], count: Int, spot: Spot) -> Int {
  if not (0 < count <= sides.size == corners.size) { return 0 }
  last = count - 1
  move_ink(sides, corners, last, spot)
    + side_ink(sides[last], corners[last], corners[index_after(last, sides.size)], spot)
}

spec fn index_after(index: Int, size: Int) -> Int {
  if index + 1 == size { 0 } else { index + 1 }
}

spec fn corners_of(sides: [NibSide]) -> [Node] { sides.map(side => side.from()) }

spec fn ink_of(edges: [Edge], sides: [NibSide], spot: Spot) -> Int {
  edge_crossings(edges, spot) + sides.sum(side => side.ink(spot))
}

spec fn outflow_of(edges: [Edge], sides: [NibSide], node: Node) -> Int {
  edge_outflow(edges, node) + sides.sum(side => side.outflow(node))
}

spec fn is_ring(sides: [NibSide]) -> Bool {
  sides.size > 0
    and sides[sides.size - 1].to() == sides[0].from()
    and (every side in sides { side.is_joined() })
    and every index in 1..sides.size { sides[index - 1].to() == sides[index].from() }
}

spec fn is_slide(sides: [NibSide], corners: [Node]) -> Bool {
  is_shifted(corners_of(sides), corners) and every side in sides { side is :whole(_) }
}

// Every corner has moved just as the first has.
pub spec fn is_shifted(before: [Node], after: [Node]) -> Bool {
  before.size == after.size
    and every index, corner in before { moves_alike(before[0], corner, after[0], after[index]) }
}

// The polygon slides, or grows from a point.
spec fn needs_no_pivots(sides: [NibSide], corners: [Node]) -> Bool {
  is_slide(sides, corners)
    or (sides.size == corners.size
      and every side in sides { side is :whole(face) and face.from == face.to })
}

spec fn Face.runs(self, from: Node, to: Node) -> Bool { @from == from and @to == to }
spec fn Face.crossings(self, spot: Spot) -> Int { crossing(@from, @to, spot) }

spec fn Face.ink(self, spot: Spot) -> Int {
  if @is_inked { @crossings(spot) } else { 0 }
}

spec fn Face.outflow(self, node: Node) -> Int {
  if @is_inked { outflow(@from, @to, node) } else { 0 }
}

spec fn NibSide.from(self) -> Node {
  match self {
    :whole(face) | :split(face, _) => face.from
  }
}

spec fn NibSide.to(self) -> Node {
  match self {
    :whole(face) | :split(_, face) => face.to
  }
}

spec fn NibSide.is_joined(self) -> Bool {
  match self {
    :whole(_) => true
    :split(first, second) => first.to == second.from
  }
}

spec fn NibSide.is_nearly_straight(self) -> Bool {
  match self {
    :whole(_) => true
    :split(first, second) => is_nearly_between(first.to, first.from, second.to)
  }
}

spec fn NibSide.runs(self, from: Node, to: Node) -> Bool {
  @is_joined() and @from() == from and @to() == to
}

spec fn NibSide.crossings(self, spot: Spot) -> Int {
  match self {
    :whole(face) => face.crossings(spot)
    :split(first, second) => first.crossings(spot) + second.crossings(spot)
  }
}

spec fn NibSide.ink(self, spot: Spot) -> Int {
  match self {
    :whole(face) => face.ink(spot)
    :split(first, second) => first.ink(spot) + second.ink(spot)
  }
}

spec fn NibSide.outflow(self, node: Node) -> Int {
  match self {
    :whole(face) => face.outflow(node)
    :split(first, second) => first.outflow(node) + second.outflow(node)
  }
}
