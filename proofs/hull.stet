// Defines what it is to be outside a convex hull, which the ceilings on the ink are written in.
// None of this is compiled.

import ../geometry/grid { Node }
import ./winding { Offset, Spot, cross, offset_of, ray_crossing, triangle_winding }

// The points whose dot product with (x, y) is at least `least`.
pub spec data HalfPlane { x: Int, y: Int, least: Int }

pub spec fn HalfPlane.has(self, node: Node) -> Bool {
  opaque
  @x * node.x + @y * node.y >= @least
}

pub spec fn HalfPlane.misses(self, spot: Spot) -> Bool {
  opaque
  spot.per > 0 and @x * spot.x + @y * spot.y < @least * spot.per
}

// Adds all that's within one grid spacing, in both x and y.
pub spec fn HalfPlane.widened(self) -> HalfPlane {
  HalfPlane { ..self, least: @least - max(@x, -@x) - max(@y, -@y) }
}

pub spec fn HalfPlane.has_all(self, nodes: [Node]) -> Bool {
  every node in nodes { @has(node) }
}

// Some line has both polygons on one side, and the spot on the other.
pub spec fn is_outside(one: [Node], other: [Node], spot: Spot) -> Bool {
  opaque
  any half: HalfPlane {
    half.has_all(one) and half.has_all(other) and half.misses(spot)
  }
}

// The same, with the spot more than a grid spacing from that line.
pub spec fn is_well_outside(one: [Node], other: [Node], spot: Spot) -> Bool {
  opaque
  any half: HalfPlane {
    half.has_all(one) and half.has_all(other) and half.widened().misses(spot)
  }
}

// The node is within a grid spacing of the line between two others.
pub spec fn is_nearly_between(node: Node, from: Node, to: Node) -> Bool {
  opaque
  every half: HalfPlane {
    if half.has(from) and half.has(to) { half.widened().has(node) }
  }
}

pub proof fn hull_has_its_start(start: [Node], end: [Node], spot: Spot) {
  claim if is_outside(start, end, spot) or is_well_outside(start, end, spot) {
    is_outside(start, start, spot)
  }
}

// The node is `share / whole` of the way along the line, to within a spacing.
pub proof fn rounding_stays_near(node: Node, from: Node, to: Node, share: Int, whole: Int) {
  require 0 <= share <= whole, whole > 0
  require -whole <= (node.x - from.x) * whole - (to.x - from.x) * share <= whole
  require -whole <= (node.y - from.y) * whole - (to.y - from.y) * share <= whole

  claim is_nearly_between(node, from, to)

  x_error = (node.x - from.x) * whole - (to.x - from.x) * share
  y_error = (node.y - from.y) * whole - (to.y - from.y) * share
  prove every half: HalfPlane {
    if half.has(from) and half.has(to) { half.widened().has(node) }
  } by {
    prove half.x * x_error >= -max(half.x, -half.x) * whole
    prove half.y * y_error >= -max(half.y, -half.y) * whole

    // Before rounding, the node is a blend of the two ends.
    prove (half.x * from.x + half.y * from.y - half.least) * (whole - share) >= 0
    prove (half.x * to.x + half.y * to.y - half.least) * share >= 0
    prove (half.x * node.x + half.y * node.y - half.widened().least) * whole >= 0
  }
}

pub proof fn triangle_stays_within(a: Node, b: Node, c: Node, half: HalfPlane, spot: Spot) {
  require half.has(a), half.has(b), half.has(c), half.misses(spot)

  claim triangle_winding(a, b, c, spot) == 0

  (p, q, r) = (offset_of(a, spot), offset_of(b, spot), offset_of(c, spot))
  offsets_ahead_cancel(p, q, r, half.x, half.y)
}

spec fn dot(offset: Offset, x: Int, y: Int) -> Int { offset.x * x + offset.y * y }

proof fn offsets_ahead_cancel(a: Offset, b: Offset, c: Offset, x: Int, y: Int) {
  require dot(a, x, y) > 0, dot(b, x, y) > 0, dot(c, x, y) > 0

  claim ray_crossing(a, b) + ray_crossing(b, c) + ray_crossing(c, a) == 0

  crossing_ahead(a, b, x, y)
  crossing_ahead(b, c, x, y)
  crossing_ahead(c, a, x, y)
}

// Within a half plane, either every edge that passes the spot's level counts, or none does.
proof fn crossing_ahead(a: Offset, b: Offset, x: Int, y: Int) {
  require dot(a, x, y) > 0, dot(b, x, y) > 0

  claim ray_crossing(a, b)
    == if x > 0 {
      (if b.y > 0 { 1 } else { 0 }) - (if a.y > 0 { 1 } else { 0 })
    } else {
      0
    }

  prove cross(a, b) * x == dot(a, x, y) * b.y - dot(b, x, y) * a.y
}
