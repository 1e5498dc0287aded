part of sweep

// In a slide, each side stays whole and passes over a parallelogram, so nothing is rounded.

spec fn moves_alike(old_from: Node, old_to: Node, from: Node, to: Node) -> Bool {
  from.x - old_from.x == to.x - old_to.x and from.y - old_from.y == to.y - old_to.y
}

proof fn sliding_side_stays_whole(side: NibSide, from: Node, to: Node) {
  claim if side is :whole(_) and moves_alike(side.from(), side.to(), from, to) {
    middle_of(side, from, to) is none
  }
}

proof fn side_moves_as_one_face(sides: [NibSide], corners: [Node], index: Int, spot: Spot) {
  require is_ring(sides), needs_no_pivots(sides, corners), 0 <= index < sides.size

  spec next = index_after(index, sides.size)
  claim side_ink(sides[index], corners[index], corners[next], spot)
    == face_ink(sides[index].from(), sides[next].from(), corners[index], corners[next], spot)

  prove sides[index].to() == corners_of(sides)[next]
    and sides[index].from() == corners_of(sides)[index]
  sliding_side_stays_whole(sides[index], corners[index], corners[next])
}

// The ceiling: a slide adds no ink outside the hull, however close to it.
proof fn slide_stays_within(sides: [NibSide], corners: [Node], spot: Spot) {
  require is_ring(sides),
    needs_no_pivots(sides, corners),
    is_outside(corners_of(sides), corners, spot)

  claim move_ink(sides, corners, sides.size, spot) == 0

  prove every half: HalfPlane {
    if half.has_all(corners_of(sides)) and half.has_all(corners) and half.misses(spot) {
      move_ink(sides, corners, sides.size, spot) == 0
    }
  } by {
    sides_stay_within(sides, corners, sides.size, half, spot)
  }
}

proof fn sides_stay_within(
  sides: [NibSide],
  corners: [Node],
  count: Int,
  half: HalfPlane,
  spot: Spot,
) {
  require is_ring(sides), needs_no_pivots(sides, corners), 0 <= count <= sides.size
  require half.has_all(corners_of(sides)), half.has_all(corners), half.misses(spot)

  claim move_ink(sides, corners, count, spot) == 0

  if count > 0 {
    (last, next) = (count - 1, index_after(count - 1, sides.size))
    sides_stay_within(sides, corners, last, half, spot)
    side_moves_as_one_face(sides, corners, last, spot)
    face_stays_within(
      sides[last].from(),
      sides[next].from(),
      corners[last],
      corners[next],
      half,
      spot,
    )
  }
}

// The floor: the ink that a slide adds keeps up with the polygon's winding count all along the way.
proof fn slide_covers_the_way(sides: [NibSide], corners: [Node], spot: Spot, time: Time) {
  require is_ring(sides), is_slide(sides, corners), 0 <= time.ticks <= spot.per

  claim winding(corners_of(sides), spot.seen_on_way(sides[0].from(), corners[0], time))
    <= winding(corners_of(sides), spot) + move_ink(sides, corners, sides.size, spot)

  last = sides.size - 1
  path_covers_the_way(sides, corners, last, spot, time)
  side_covers_the_way(sides, corners, last, spot, time)
}

// The crossing of the track that a node seems to make, as it's seen from one spot and then another.
spec fn track_crossing(node: Node, spot: Spot, seen: Spot) -> Int {
  opaque
  ray_crossing(offset_of(node, spot), offset_of(node, seen))
}

proof fn path_covers_the_way(
  sides: [NibSide],
  corners: [Node],
  count: Int,
  spot: Spot,
  time: Time,
) {
  require is_ring(sides),
    is_slide(sides, corners),
    0 <= time.ticks <= spot.per,
    0 <= count < sides.size

  spec path = corners_of(sides)[..count + 1]
  spec seen = spot.seen_on_way(sides[0].from(), corners[0], time)
  claim path_crossings(path, seen) + track_crossing(sides[0].from(), spot, seen)
    <= path_crossings(path, spot)
      + track_crossing(sides[count].from(), spot, seen)
      + move_ink(sides, corners, count, spot)

  if count > 0 {
    path_covers_the_way(sides, corners, count - 1, spot, time)
    side_covers_the_way(sides, corners, count - 1, spot, time)
  }
}

proof fn side_covers_the_way(
  sides: [NibSide],
  corners: [Node],
  index: Int,
  spot: Spot,
  time: Time,
) {
  require is_ring(sides),
    is_slide(sides, corners),
    0 <= time.ticks <= spot.per,
    0 <= index < sides.size

  spec next = index_after(index, sides.size)
  spec from = sides[index].from()
  spec to = sides[next].from()
  spec seen = spot.seen_on_way(sides[0].from(), corners[0], time)
  claim crossing(from, to, seen) + track_crossing(from, spot, seen)
    <= crossing(from, to, spot)
      + track_crossing(to, spot, seen)
      + side_ink(sides[index], corners[index], corners[next], spot)

  side_moves_as_one_face(sides, corners, index, spot)
  prove seen == spot.seen_on_way(from, corners[index], time)
  face_covers_the_way(from, to, corners[index], corners[next], spot, time)
}

// The moment cuts the face's parallelogram into one that's done and one that's to come. All three
// run the same way round.
proof fn face_covers_the_way(
  old_from: Node,
  old_to: Node,
  from: Node,
  to: Node,
  spot: Spot,
  time: Time,
) {
  require moves_alike(old_from, old_to, from, to), 0 <= time.ticks <= spot.per

  spec seen = spot.seen_on_way(old_from, from, time)
  claim crossing(old_from, old_to, seen) + track_crossing(old_from, spot, seen)
    <= crossing(old_from, old_to, spot)
      + track_crossing(old_to, spot, seen)
      + face_ink(old_from, old_to, from, to, spot)

  (a, b) = (offset_of(old_from, spot), offset_of(old_to, spot))
  step = Offset { x: from.x - old_from.x, y: from.y - old_from.y }
  part_is_within_whole(a, b, step, time.ticks, spot.per)
  face_inks_its_strip(old_from, old_to, from, to, spot)
}

proof fn face_inks_its_strip(old_from: Node, old_to: Node, from: Node, to: Node, spot: Spot) {
  claim face_ink(old_from, old_to, from, to, spot) >= max(
    0,
    strip_winding(
      offset_of(old_from, spot),
      offset_of(old_to, spot),
      offset_of(from, spot),
      offset_of(to, spot),
    ),
  )
}

spec fn moved(offset: Offset, step: Offset, count: Int) -> Offset {
  Offset { x: offset.x + step.x * count, y: offset.y + step.y * count }
}

spec fn strip_winding(old_from: Offset, old_to: Offset, from: Offset, to: Offset) -> Int {
  ray_crossing(old_from, from)
    + ray_crossing(from, to)
    - ray_crossing(old_to, to)
    - ray_crossing(old_from, old_to)
}

proof fn part_is_within_whole(a: Offset, b: Offset, step: Offset, done: Int, whole: Int) {
  require 0 <= done <= whole

  claim strip_winding(a, b, moved(a, step, done), moved(b, step, done))
    <= max(0, strip_winding(a, b, moved(a, step, whole), moved(b, step, whole)))

  (a_now, b_now) = (moved(a, step, done), moved(b, step, done))
  (a_end, b_end) = (moved(a, step, whole), moved(b, step, whole))
  lead = cross(step, b) - cross(step, a)
  offsets_follow_their_area(a, a_now, a_end, 0)
  offsets_follow_their_area(b, b_now, b_end, 0)
  if lead <= 0 {
    offsets_follow_their_area(a, a_now, b_now, lead * done)
    offsets_follow_their_area(a, b, b_now, -lead * done)
  } else {
    offsets_follow_their_area(a_now, a_end, b_end, lead * (whole - done))
    offsets_follow_their_area(a_now, b_now, b_end, -lead * (whole - done))
  }
}
