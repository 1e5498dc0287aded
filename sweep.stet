// Follows a polygon as its corners move, and traces the outline of what it covers.
//
// In each move, each side of the polygon passes over a strip, which is cut into triangles. Those
// where the side moved outward are inked. Every inked triangle runs counterclockwise, so it adds 1
// to the winding count inside it, and nothing is ever taken away. Those where the side moved inward
// need no ink, since the polygon has been there already.
//
// Only a border between an inked triangle and a blank one is recorded, since the rest cancel out.
// That leaves the tracks of the leading corners, which lie between the sides that advance and those
// that retreat, and a side of the polygon wherever the lead passes from one corner to the next.

import ./contours { Edge, join_edges }
import ./grid { Node, signed_area }

// One edge of a triangle, taken in the triangle's own direction.
data Face { from: Node, to: Node, is_inked: Bool }

// The three faces of a strip that no other triangle has met yet. `start_track` leads from where
// the side began to `front`, and `end_track` leads back.
data Strip { start_track: Face, front: Face, end_track: Face }

// Each side is a face of the last triangle that it passed over.
pub type Sweep { sides: List<Face>, borders: List<Edge> }

// The polygon grows from its first corner, which inks it as any other move would.
pub fn Sweep.new(corners: [Node]) -> Sweep {
  require not corners.is_empty()

  seed = Face { from: corners[0], to: corners[0], is_inked: true }
  var sweep = Sweep { sides: List.filled(corners.size, seed), borders: [] }
  sweep.move_to(corners)
  sweep
}

// Moves each corner in a straight line to its new place.
pub fn Sweep.move_to(edit self, corners: [Node]) {
  require not corners.is_empty(), corners.size == @sides.size

  last = corners.size - 1
  closing = sweep_face(edit @borders, @sides[last], corners[last], corners[0])
  var track = closing.end_track
  for index in 0..last {
    strip = sweep_face(edit @borders, @sides[index], corners[index], corners[index + 1])
    meet(edit @borders, track, strip.start_track)
    @sides[index] = strip.front
    track = strip.end_track
  }

  meet(edit @borders, track, closing.start_track)
  @sides[last] = closing.front
}

pub fn Sweep.finish(take self) -> List<List<Node>> {
  var borders = take @borders
  for side in @sides { record(edit borders, side) }
  join_edges(borders)
}

// Moves a face so that it runs between `from` and `to`.
fn sweep_face(edit borders: List<Edge>, face: Face, from: Node, to: Node) -> Strip {
  // The near triangle lies against the old face, and the far one against the new.
  apex = apex_of(face.from, face.to, from, to)
  near_area = signed_area(face.from, apex, face.to)
  far_area = signed_area(from, to, if apex == from { face.to } else { face.from })

  // A triangle with no area fills nothing, so it follows its neighbor and makes no border.
  is_near_inked = is_positive(near_area) else is_positive(far_area) else face.is_inked
  is_far_inked = is_positive(far_area) else is_near_inked

  meet(edit borders, face, Face { from: face.to, to: face.from, is_inked: is_near_inked })
  near_start = Face { from: face.from, to: apex, is_inked: is_near_inked }
  near_end = Face { from: apex, to: face.to, is_inked: is_near_inked }
  front = Face { from, to, is_inked: is_far_inked }
  if apex == from {
    meet(edit borders, near_end, Face { ..front, from: face.to, to: from })
    Strip { start_track: near_start, front, end_track: Face { ..front, from: to, to: face.to } }
  } else {
    meet(edit borders, near_start, Face { ..front, from: to, to: face.from })
    Strip { start_track: Face { ..front, from: face.from, to: from }, front, end_track: near_end }
  }
}

fn is_positive(area: i128) -> Bool? {
  if area == 0 { none } else { area > 0 }
}

// Chooses the diagonal that cuts a strip in two, and returns its end on the new side. That's one
// which stays inside the strip. If neither does, the side slid along itself as it turned, and the
// lead passed from its rear corner to its front corner, which is along the longer diagonal.
fn apex_of(old_from: Node, old_to: Node, from: Node, to: Node) -> Node {
  if not are_opposite(signed_area(old_from, from, old_to), signed_area(from, to, old_to)) {
    from
  } else if not are_opposite(signed_area(old_from, to, old_to), signed_area(from, to, old_from)) {
    to
  } else if from.distance_to(old_to) >= to.distance_to(old_from) {
    from
  } else {
    to
  }
}

fn are_opposite(a: i128, b: i128) -> Bool { a < 0 < b or b < 0 < a }

// Takes the two faces of an edge that two triangles share.
fn meet(edit borders: List<Edge>, one: Face, other: Face) {
  if one.is_inked != other.is_inked {
    record(edit borders, if one.is_inked { one } else { other })
  }
}

fn record(edit borders: List<Edge>, face: Face) {
  if face.is_inked and face.from != face.to { borders.push(Edge { from: face.from, to: face.to }) }
}
