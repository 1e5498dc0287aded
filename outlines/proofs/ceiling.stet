part of sweep

// A move adds no ink outside the hull of the polygon's two places, since no triangle reaches there.

proof fn move_stays_near(sides: [NibSide], corners: [Node], spot: Spot) {
  require is_ring(sides),
    corners.size == sides.size,
    every side in sides { side.is_nearly_straight() }

  claim if is_well_outside(corners_of(sides), corners, spot) {
    move_ink(sides, corners, sides.size, spot) == 0
  }

  prove every half: HalfPlane {
    if half.has_all(corners_of(sides)) and half.has_all(corners) and half.widened().misses(spot) {
      move_ink(sides, corners, sides.size, spot) == 0
    }
  } by {
    sides_stay_near(sides, corners, sides.size, half, spot)
  }
}

proof fn sides_stay_near(
  sides: [NibSide],
  corners: [Node],
  count: Int,
  half: HalfPlane,
  spot: Spot,
) {
  require 0 <= count <= sides.size, corners.size == sides.size
  require half.has_all(corners), half.widened().misses(spot)
  require every side in sides {
    side.is_joined() and side.is_nearly_straight() and half.has(side.from()) and half.has(side.to())
  }

  claim move_ink(sides, corners, count, spot) == 0

  if count > 0 {
    last = count - 1
    sides_stay_near(sides, corners, last, half, spot)
    side_stays_near(sides[last], corners[last], corners[index_after(last, sides.size)], half, spot)
  }
}

proof fn side_stays_near(side: NibSide, from: Node, to: Node, half: HalfPlane, spot: Spot) {
  require side.is_joined(), side.is_nearly_straight(), half.widened().misses(spot)
  require half.has(side.from()), half.has(side.to()), half.has(from), half.has(to)

  claim side_ink(side, from, to, spot) == 0

  (first, second) = halves_of(side, from)
  face_stays_within(side.from(), side.to(), from, to, half.widened(), spot)
  if middle_of(side, from, to) is some(middle) {
    // Both the old pivot and the new one are in the wider half plane.
    face_stays_within(first.from, first.to, from, middle, half.widened(), spot)
    face_stays_within(second.from, second.to, middle, to, half.widened(), spot)
  }
}

proof fn face_stays_within(
  old_from: Node,
  old_to: Node,
  from: Node,
  to: Node,
  half: HalfPlane,
  spot: Spot,
) {
  require half.has(old_from), half.has(old_to), half.has(from), half.has(to), half.misses(spot)

  claim face_ink(old_from, old_to, from, to, spot) == 0

  // These are the triangles of either diagonal.
  triangle_stays_within(old_from, from, old_to, half, spot)
  triangle_stays_within(old_from, to, old_to, half, spot)
  triangle_stays_within(from, to, old_to, half, spot)
  triangle_stays_within(from, to, old_from, half, spot)
}
