part of convex

// A convex polygon has just one trough, since a trough is below all of its other corners.
proof fn goes_around_once(corners: [Node], slack: u8) {
  require is_clearly_convex(corners, slack)

  claim trough_count(corners, corners.size) == 1

  lowest = lowest_of(corners, corners.size)
  prove every index in 0..corners.size {
    if index != lowest { not bend_at(corners, index).is_trough() }
  } by {
    bend = bend_at(corners, index)

    // A node inside a bend is its corner plus some of each arm, and a trough's arms both go up.
    prove is_inside_bend(bend, corners[lowest])
  }

  count_of_one(corners, corners.size, lowest)
}

spec fn trough_count(corners: [Node], count: Int) -> Int {
  if not (0 < count <= corners.size <= 1 << 48) { return 0 }
  trough_count(corners, count - 1) + if bend_at(corners, count - 1).is_trough() { 1 } else { 0 }
}

proof fn count_of_one(corners: [Node], count: Int, only: Int) {
  require 0 <= count <= corners.size <= 1 << 48, only >= 0
  require every index in 0..corners.size { bend_at(corners, index).is_trough() == (index == only) }

  claim trough_count(corners, count) == if only < count { 1 } else { 0 }

  if count > 0 { count_of_one(corners, count - 1, only) }
}

spec fn lowest_of(corners: [Node], count: Int) -> Int {
  require 0 < count <= corners.size

  claim 0 <= result < count
  claim every index in 0..count { not is_below(corners[index], corners[result]) }

  if count == 1 { return 0 }
  lowest = lowest_of(corners, count - 1)
  if is_below(corners[count - 1], corners[lowest]) { count - 1 } else { lowest }
}

proof fn turns_right(corners: [Node], slack: u8) {
  require is_clearly_convex(corners.reversed(), slack)

  claim bend_at(corners, 0).area() < 0
  claim every index in 2..corners.size {
    signed_area(corners[0], corners[index - 1], corners[index]) <= 0
  } by {
    prove is_inside_bend(
      bend_at(corners.reversed(), corners.size - 1 - index),
      corners.reversed()[corners.size - 1],
    )
  }

  prove bend_at(corners.reversed(), corners.size - 1).area() > 0
}

// In either direction, a clearly convex polygon has an area, and no corner to drop.
pub proof fn keeps_every_corner(corners: [Node], slack: u8) {
  require is_clearly_convex(corners, slack) or is_clearly_convex(corners.reversed(), slack)

  claim not is_flat(corners, slack) and are_apart(corners, slack)

  prove every index in 0..corners.size { not bend_at(corners, index).is_straight(slack) } by {
    bend = bend_at(corners, index)
    mirrored = Bend { before: bend.after, corner: bend.corner, after: bend.before }
    prove bend_at(corners.reversed(), corners.size - 1 - index) == mirrored
    prove mirrored.is_straight(slack) == bend.is_straight(slack)
  }

  prove every index in 1..corners.size {
    not is_same_place(corners[index - 1], corners[index], slack)
  } by {
    short_side_is_straight(bend_at(corners, index), slack)
  }
}

proof fn short_side_is_straight(bend: Bend, slack: u8) {
  claim if is_same_place(bend.before, bend.corner, slack) { bend.is_straight(slack) } by {
    (x, y) = (bend.corner.x - bend.before.x, bend.corner.y - bend.before.y)
    (next_x, next_y) = (bend.after.x - bend.corner.x, bend.after.y - bend.corner.y)
    prove -slack * next_y.abs() <= x * next_y <= slack * next_y.abs()
  }
}
