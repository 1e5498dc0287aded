// Defines the winding count, which the package's claims are written in. None of this is compiled.

import ../geometry/grid { Node, signed_area }

// The point (x / per, y / per), so that a claim about every spot covers those between nodes too.
pub spec data Spot { x: Int, y: Int, per: Int }

// The moment when a move is `ticks / per` done, where `per` is that of the spot that goes with it.
// Any spot and any fraction can be written over one `per`.
pub spec data Time { ticks: Int }

// Where a spot seems to be, to something that's on its way from one node to another.
pub spec fn Spot.seen_on_way(self, from: Node, to: Node, time: Time) -> Spot {
  Spot { ..self, x: @x - (to.x - from.x) * time.ticks, y: @y - (to.y - from.y) * time.ticks }
}

// A node as it's seen from a spot, at `per` times the size.
pub spec data Offset { x: Int, y: Int }

pub spec fn offset_of(node: Node, spot: Spot) -> Offset {
  Offset { x: node.x * spot.per - spot.x, y: node.y * spot.per - spot.y }
}

pub spec fn cross(a: Offset, b: Offset) -> Int { a.x * b.y - a.y * b.x }

pub spec fn ray_crossing(a: Offset, b: Offset) -> Int {
  opaque
  if a.y <= 0 < b.y and cross(a, b) > 0 { return 1 }
  if b.y <= 0 < a.y and cross(a, b) < 0 { -1 } else { 0 }
}

// This is 1 if the edge goes up across the ray to the spot's right, and -1 if it goes down.
pub spec fn crossing(from: Node, to: Node, spot: Spot) -> Int {
  opaque
  ray_crossing(offset_of(from, spot), offset_of(to, spot))
}

pub spec fn path_crossings(path: [Node], spot: Spot) -> Int {
  last = path.size - 1
  if last < 1 { return 0 }
  path_crossings(path[..last], spot) + crossing(path[last - 1], path[last], spot)
}

pub spec fn winding(contour: [Node], spot: Spot) -> Int {
  if contour.size == 0 { return 0 }
  path_crossings(contour, spot) + crossing(contour[contour.size - 1], contour[0], spot)
}

pub spec fn total_winding(contours: [List<Node>], spot: Spot) -> Int {
  contours.sum(contour => winding(contour, spot))
}

pub proof fn reversed_edge_cancels(a: Node, b: Node, spot: Spot) {
  about crossing(a, b, spot)
  claim crossing(a, b, spot) + crossing(b, a, spot) == 0
}

pub spec fn triangle_winding(a: Node, b: Node, c: Node, spot: Spot) -> Int {
  crossing(a, b, spot) + crossing(b, c, spot) + crossing(c, a, spot)
}

// A triangle's winding count never has the opposite sign to its area. All else follows from this.
pub proof fn triangle_follows_its_area(a: Node, b: Node, c: Node) {
  claim every spot: Spot {
    (if signed_area(a, b, c) >= 0 { triangle_winding(a, b, c, spot) >= 0 })
      and (if signed_area(a, b, c) <= 0 { triangle_winding(a, b, c, spot) <= 0 })
  } by {
    // A clockwise triangle is a counterclockwise one with its edges reversed.
    counterclockwise_adds(a, b, c, spot)
    counterclockwise_adds(a, c, b, spot)
  }
}

proof fn counterclockwise_adds(a: Node, b: Node, c: Node, spot: Spot) {
  claim if signed_area(a, b, c) >= 0 { triangle_winding(a, b, c, spot) >= 0 }

  (p, q, r) = (offset_of(a, spot), offset_of(b, spot), offset_of(c, spot))
  prove cross(p, q) + cross(q, r) + cross(r, p) == spot.per * spot.per * signed_area(a, b, c)
  counterclockwise_offsets_add(p, q, r)
}

proof fn counterclockwise_offsets_add(a: Offset, b: Offset, c: Offset) {
  claim if cross(a, b) + cross(b, c) + cross(c, a) >= 0 {
    ray_crossing(a, b) + ray_crossing(b, c) + ray_crossing(c, a) >= 0
  }

  prove cross(a, b) * c.y + cross(b, c) * a.y + cross(c, a) * b.y == 0
}

pub proof fn offsets_follow_their_area(a: Offset, b: Offset, c: Offset, area: Int) {
  require area == cross(a, b) + cross(b, c) + cross(c, a)

  claim if area >= 0 {
    ray_crossing(a, b) + ray_crossing(b, c) >= ray_crossing(a, c)
  }

  claim if area <= 0 {
    ray_crossing(a, b) + ray_crossing(b, c) <= ray_crossing(a, c)
  }

  counterclockwise_offsets_add(a, b, c)
  counterclockwise_offsets_add(a, c, b)
}

// This checks the definitions, since the claims would also hold of a count that was always 0.
pub proof fn inside_of_a_triangle_is_filled(a: Node, b: Node, c: Node, spot: Spot) {
  require is_left_of(a, b, spot), is_left_of(b, c, spot), is_left_of(c, a, spot)

  claim winding([a, b, c], spot) == 1

  (p, q, r) = (offset_of(a, spot), offset_of(b, spot), offset_of(c, spot))
  prove cross(p, q) * r.y + cross(q, r) * p.y + cross(r, p) * q.y == 0
  prove crossing(a, b, spot) == ray_crossing(p, q)
  prove crossing(b, c, spot) == ray_crossing(q, r)
  prove crossing(c, a, spot) == ray_crossing(r, p)
}

pub spec fn is_left_of(from: Node, to: Node, spot: Spot) -> Bool {
  cross(offset_of(from, spot), offset_of(to, spot)) > 0
}

// So wherever the ink is at least a nib's own winding count, all that's inside the nib is filled.
pub proof fn inside_of_a_polygon_is_filled(corners: [Node], spot: Spot) {
  require corners.size >= 3, is_left_of(corners[corners.size - 1], corners[0], spot)
  require every index in 1..corners.size { is_left_of(corners[index - 1], corners[index], spot) }

  claim winding(corners, spot) >= 1

  // If no edge crossed the ray, the first corner would come before itself.
  path_keeps_turning(corners, spot)
}

// Going counterclockwise from just above the ray, `a` comes before `b`.
spec fn is_earlier_around(a: Offset, b: Offset) -> Bool {
  if (a.y > 0) != (b.y > 0) { return a.y > 0 }
  cross(a, b) > 0 or (a.y == 0 and b.y == 0 and a.x < 0 < b.x)
}

proof fn path_keeps_turning(path: [Node], spot: Spot) {
  require path.size >= 2
  require every index in 1..path.size { is_left_of(path[index - 1], path[index], spot) }

  claim path_crossings(path, spot) >= 0
  claim if path_crossings(path, spot) == 0 {
    is_earlier_around(offset_of(path[0], spot), offset_of(path[path.size - 1], spot))
  }

  last = path.size - 1
  (from, to) = (offset_of(path[last - 1], spot), offset_of(path[last], spot))
  if last > 1 { path_keeps_turning(path[..last], spot) }
  edge_keeps_turning(offset_of(path[0], spot), from, to)
}

proof fn edge_keeps_turning(start: Offset, from: Offset, to: Offset) {
  require cross(from, to) > 0

  claim ray_crossing(from, to) >= 0
  claim if ray_crossing(from, to) == 0 {
    is_earlier_around(from, to)
      and if is_earlier_around(start, from) { is_earlier_around(start, to) }
  }

  prove cross(start, from) * to.y + cross(from, to) * start.y == cross(start, to) * from.y
}
