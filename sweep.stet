// Follows a polygon as its corners move, and traces the outline of what it covers.
//
// In each move, each side of the polygon passes over a strip, which is cut into triangles. Those
// where the side moved outward are inked. Every inked triangle runs counterclockwise, so it adds 1
// to the winding count inside it, and nothing is ever taken away. Those where the side moved inward
// need no ink, since the polygon has been there already.
//
// Only a border between an inked triangle and a blank one is recorded, since the rest cancel out.
// That leaves the tracks of the leading corners, which lie between the sides that advance and those
// that retreat, and a side of the polygon wherever the lead passes from one corner to the next.
//
// A side that turns may advance at one end and retreat at the other. It's then split at its pivot,
// which leads as a corner does.
//
// The choice of pivots and diagonals decides how close and how tidy the outline is. Whatever they
// are, each triangle is inked by its exact area, so no choice can cut a hole.

import ./contours { Edge, join_edges }
import ./grid { Node, node_along, signed_area }

// One edge of a triangle, taken in the triangle's own direction.
data Face { from: Node, to: Node, is_inked: Bool }

// A side of the polygon, as the faces of the last triangles that it passed over.
type Side = whole(Face) | split(Face, Face)

// The faces of a strip that no other triangle has met yet. `start_track` leads from where the side
// began to `front`, and `end_track` leads back.
data Strip<Front: Plain> { start_track: Face, front: Front, end_track: Face }

pub type Sweep { sides: List<Side>, borders: List<Edge> }

// The polygon grows from its first corner, which inks it as any other move would.
pub fn Sweep.new(corners: [Node]) -> Sweep {
  require not corners.is_empty()

  seed = Side.whole(empty_face(corners[0]))
  var sweep = Sweep { sides: List.filled(corners.size, seed), borders: [] }
  sweep.move_to(corners)
  sweep
}

fn empty_face(at: Node) -> Face { Face { from: at, to: at, is_inked: true } }

// Moves each corner in a straight line to its new place.
pub fn Sweep.move_to(edit self, corners: [Node]) {
  require not corners.is_empty(), corners.size == @sides.size

  last = corners.size - 1
  closing = sweep_side(edit @borders, @sides[last], corners[last], corners[0])
  var track = closing.end_track
  for index in 0..last {
    strip = sweep_side(edit @borders, @sides[index], corners[index], corners[index + 1])
    meet(edit @borders, track, strip.start_track)
    @sides[index] = strip.front
    track = strip.end_track
  }

  meet(edit @borders, track, closing.start_track)
  @sides[last] = closing.front
}

pub fn Sweep.finish(take self) -> List<List<Node>> {
  var borders = take @borders
  for side in @sides {
    match side {
      :whole(face) => record(edit borders, face)
      :split(first, second) => {
        record(edit borders, first)
        record(edit borders, second)
      }
    }
  }

  join_edges(borders)
}

// Moves a side so that it runs between `from` and `to`.
fn sweep_side(edit borders: List<Edge>, side: Side, from: Node, to: Node) -> Strip<Side> {
  (first, second) = halves_of(side, from)
  pivot = pivot_of(first.from, first.to, second.to, from, to)
  if pivot is none and side is :whole(face) {
    strip = sweep_face(edit borders, face, from, to)
    return Strip {
      start_track: strip.start_track,
      front: Side.whole(strip.front),
      end_track: strip.end_track,
    }
  }

  middle = pivot else apex_of(first.from, second.to, from, to)
  start = sweep_face(edit borders, first, from, middle)
  end = sweep_face(edit borders, second, middle, to)
  meet(edit borders, start.end_track, end.start_track)
  front: Side = if middle == from {
    :whole(end.front)
  } else if middle == to {
    :whole(start.front)
  } else {
    :split(start.front, end.front)
  }

  Strip { start_track: start.start_track, front, end_track: end.end_track }
}

// Splits a side at its last pivot, as its start is about to move to `from`. If it had none, a pivot
// comes in at the end which stops doing what the whole side did.
fn halves_of(side: Side, from: Node) -> (Face, Face) {
  match side {
    :split(first, second) => (first, second)
    :whole(face) if face.is_inked == (signed_area(face.from, from, face.to) > 0) =>
      (face, empty_face(face.to))
    :whole(face) => (empty_face(face.from), face)
  }
}

// How far past the old side a pivot is put, in grid spacings. On the side itself, it would make a
// sliver that rounding could turn either way, and the outline would have a hair there.
const pivot_overshoot = 8.0

// Returns where the new side crosses the old one, if it does.
fn pivot_of(old_from: Node, old_pivot: Node, old_to: Node, from: Node, to: Node) -> Node? {
  start_lead = signed_area(old_from, from, old_to)
  end_lead = signed_area(old_from, to, old_to)
  if not are_opposite(start_lead, end_lead) { return none }
  old_start_lead = signed_area(from, old_from, to)
  if not are_opposite(old_start_lead, signed_area(from, old_to, to)) { return none }

  crossing = F64(start_lead) / F64(start_lead - end_lead)
  overshoot = pivot_overshoot * old_from.distance_to(old_to) / F64(start_lead - end_lead).abs()
  is_heading_for_start = are_opposite(old_start_lead, signed_area(from, old_pivot, to))
  fraction = if is_heading_for_start { crossing - overshoot } else { crossing + overshoot }
  if 0.0 < fraction < 1.0 { node_along(from, to, fraction) } else { none }
}

// Moves a face so that it runs between `from` and `to`.
fn sweep_face(edit borders: List<Edge>, face: Face, from: Node, to: Node) -> Strip<Face> {
  // The near triangle lies against the old face, and the far one against the new.
  apex = apex_of(face.from, face.to, from, to)
  near_area = signed_area(face.from, apex, face.to)
  far_area = signed_area(from, to, if apex == from { face.to } else { face.from })

  // A triangle with no area fills nothing, so it follows its neighbor and makes no border.
  is_near_inked = is_positive(near_area) else is_positive(far_area) else face.is_inked
  is_far_inked = is_positive(far_area) else is_near_inked

  meet(edit borders, face, Face { from: face.to, to: face.from, is_inked: is_near_inked })
  near_start = Face { from: face.from, to: apex, is_inked: is_near_inked }
  near_end = Face { from: apex, to: face.to, is_inked: is_near_inked }
  front = Face { from, to, is_inked: is_far_inked }
  if apex == from {
    meet(edit borders, near_end, Face { ..front, from: face.to, to: from })
    Strip { start_track: near_start, front, end_track: Face { ..front, from: to, to: face.to } }
  } else {
    meet(edit borders, near_start, Face { ..front, from: to, to: face.from })
    Strip { start_track: Face { ..front, from: face.from, to: from }, front, end_track: near_end }
  }
}

fn is_positive(area: i128) -> Bool? {
  if area == 0 { none } else { area > 0 }
}

// Chooses the diagonal that cuts a strip in two, and returns its end on the new side. That's one
// which stays inside the strip. If neither does, the side slid along itself as it turned, and the
// lead passed from its rear corner to its front corner, which is along the longer diagonal.
fn apex_of(old_from: Node, old_to: Node, from: Node, to: Node) -> Node {
  if not are_opposite(signed_area(old_from, from, old_to), signed_area(from, to, old_to)) {
    from
  } else if not are_opposite(signed_area(old_from, to, old_to), signed_area(from, to, old_from)) {
    to
  } else if from.distance_to(old_to) >= to.distance_to(old_from) {
    from
  } else {
    to
  }
}

fn are_opposite(a: i128, b: i128) -> Bool { a < 0 < b or b < 0 < a }

// Takes the two faces of an edge that two triangles share.
fn meet(edit borders: List<Edge>, one: Face, other: Face) {
  if one.is_inked != other.is_inked {
    record(edit borders, if one.is_inked { one } else { other })
  }
}

fn record(edit borders: List<Edge>, face: Face) {
  if face.is_inked and face.from != face.to { borders.push(Edge { from: face.from, to: face.to }) }
}
