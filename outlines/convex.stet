// Judges a polygon's shape. `slack` is how far rounding may have moved each of its corners.

part proofs/convex

import ../geometry/grid { Node, has_area, signed_area }

// The slack for corners that were worked out in floats, in grid spacings.
pub const rounding_slack: u8 = 4

// Each corner turns left by more than rounding explains, and has all the others between its sides.
pub spec fn is_clearly_convex(corners: [Node], slack: u8) -> Bool {
  3 <= corners.size <= 1 << 48 and every index in 0..corners.size {
    bend_at(corners, index).area() > 0
      and not bend_at(corners, index).is_straight(slack)
      and every other in 0..corners.size {
        other == index or is_inside_bend(bend_at(corners, index), corners[other])
      }
  }
}

spec fn is_inside_bend(bend: Bend, node: Node) -> Bool {
  node != bend.corner
    and signed_area(bend.before, bend.corner, node) >= 0
    and signed_area(bend.corner, bend.after, node) >= 0
}

spec fn are_apart(corners: [Node], slack: u8) -> Bool {
  corners.size > 0
    and not is_same_place(corners[corners.size - 1], corners[0], slack)
    and every index in 1..corners.size {
      not is_same_place(corners[index - 1], corners[index], slack)
    }
}

// Leaves out each corner that repeats the one before it, and any at the end that repeat the first.
pub fn distinct_indexes(corners: [Node], slack: u8) -> List<Int> {
  claim every index in result { 0 <= index < corners.size }
  claim if are_apart(corners, slack) { result == range_list(0, corners.size) }

  var indexes = List<Int>()
  for index, corner in corners {
    if indexes.last() is some(last) and is_same_place(corners[last], corner, slack) { continue }
    indexes.push(index)
  }

  while indexes is [_, .., last] and is_same_place(corners[last], corners[0], slack) {
    _ = indexes.pop()
  }

  indexes
}

fn is_same_place(a: Node, b: Node, slack: u8) -> Bool {
  (b.x - a.x).abs() <= slack and (b.y - a.y).abs() <= slack
}

// Slight bends can add up to any shape, so the corners also have to be on one line.
pub fn is_flat(corners: [Node], slack: u8) -> Bool {
  require not corners.is_empty()

  start = corners[farthest_from(corners[0], corners)]
  end = corners[farthest_from(start, corners)]
  every index, corner in corners {
    bend_at(corners, index).is_straight(slack) and is_on_line(corner, start, end, slack)
  }
}

// Whether the polygon is convex and runs counterclockwise.
pub fn is_convex(corners: [Node], slack: u8) -> Bool {
  require not corners.is_empty()

  claim if is_clearly_convex(corners, slack) { result } by { goes_around_once(corners, slack) }
  claim if is_clearly_convex(corners.reversed(), slack) { not result } by {
    turns_right(corners, slack)
  }

  is_exactly_convex(corners) or is_nearly_convex(corners, slack)
}

// A star turns left at every corner too, but goes around more than once.
fn is_exactly_convex(corners: [Node]) -> Bool {
  claim if corners.size <= 1 << 48 {
    result
      == (trough_count(corners, corners.size) == 1
        and every index in 0..corners.size { bend_at(corners, index).area() >= 0 })
  }

  var laps = 0
  for index in 0..corners.size {
    invariant if corners.size <= 1 << 48 { laps == trough_count(corners, index) }

    bend = bend_at(corners, index)
    if bend.area() < 0 { return false }
    if bend.is_trough() { laps += 1 }
  }

  laps == 1
}

// Whether the polygon is convex once its dents are bridged, and they're all very shallow.
fn is_nearly_convex(corners: [Node], slack: u8) -> Bool {
  require not corners.is_empty()

  claim if result { has_area(corners) }

  // The corner that's farthest from another can't be in a dent.
  first = farthest_from(corners[0], corners)
  lap = corners[first..] + corners[..first + 1]
  outer = outer_indexes(lap)
  has_area(corners)
    and outer.last() == lap.size - 1
    and is_exactly_convex(outer[1..].map(index => lap[index]))
    and every at in 1..outer.size { runs_straight(lap[outer[at - 1]..outer[at] + 1], slack) }
}

// Leaves out the nodes that are in a dent of a counterclockwise path.
fn outer_indexes(path: [Node]) -> List<Int> {
  claim every index in result { 0 <= index < path.size }
  claim every at in 1..result.size { result[at - 1] < result[at] }

  var outer = List<Int>()
  for index in 0..path.size {
    invariant every earlier in outer { 0 <= earlier < index }
    invariant every at in 1..outer.size { outer[at - 1] < outer[at] }

    outer.push(index)
    while outer is [.., before, corner, after] {
      bend = Bend { before: path[before], corner: path[corner], after: path[after] }
      if bend.area() >= 0 { break }

      // Just past a sharp tip, a dent may cross the far side, so that the tip seems to turn right.
      _ = outer.remove(outer.size - if bend.doubles_back() { 1 } else { 2 })
    }
  }

  outer
}

// How many times the slack a dent may be deep, since errors add up along a side of many corners.
const deepest_dent = 8

// Whether a path keeps to the line between its ends, and never goes back along it.
fn runs_straight(path: [Node], slack: u8) -> Bool {
  require not path.is_empty()

  (start, end) = (path[0], path[path.size - 1])
  every index in 1..path.size {
    is_on_line(path[index], start, end, deepest_dent * u16(slack))
      and dot(path[index - 1], path[index], start, end) > 0
  }
}

fn is_on_line(node: Node, start: Node, end: Node, slack: u16) -> Bool {
  signed_area(start, node, end).abs()
    <= i128(slack) * (block_distance(start, node) + block_distance(node, end))
}

fn farthest_from(node: Node, corners: [Node]) -> Int {
  require not corners.is_empty()

  claim 0 <= result < corners.size

  corners.find_max_by(corner => dot(node, corner, node, corner)) else panic("there are corners")
}

// A corner and its neighbors.
data Bend { before: Node, corner: Node, after: Node }

fn bend_at(corners: [Node], index: Int) -> Bend {
  require 0 <= index < corners.size

  last = corners.size - 1
  Bend {
    before: corners[if index == 0 { last } else { index - 1 }],
    corner: corners[index],
    after: corners[if index == last { 0 } else { index + 1 }],
  }
}

fn Bend.area(self) -> i128 { signed_area(@before, @corner, @after) }
fn Bend.is_trough(self) -> Bool { is_below(@corner, @before) and is_below(@corner, @after) }

// Whether the two sides lie on one line, even if the second doubles back.
fn Bend.is_straight(self, slack: u8) -> Bool { is_on_line(@corner, @before, @after, slack) }

fn Bend.doubles_back(self) -> Bool { dot(@before, @corner, @corner, @after) <= 0 }

// The dot product of the way from `a` to `b` and the way from `c` to `d`.
fn dot(a: Node, b: Node, c: Node, d: Node) -> i128 {
  i128(b.x - a.x) * (d.x - c.x) + i128(b.y - a.y) * (d.y - c.y)
}

// Ties go by x, so that a level side has a lower end too.
fn is_below(a: Node, b: Node) -> Bool { a.y < b.y or (a.y == b.y and a.x < b.x) }

fn block_distance(a: Node, b: Node) -> Int { (b.x - a.x).abs() + (b.y - a.y).abs() }
