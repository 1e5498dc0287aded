// Judges a polygon's shape. `slack` is how far rounding may have moved each of its corners.

part proofs/convex

import ./grid { Node, signed_area }

// Each corner turns left by more than rounding explains, and has all the others between its sides.
pub spec fn is_clearly_convex(corners: [Node], slack: u8) -> Bool {
  3 <= corners.size <= 1 << 48 and every index in 0..corners.size {
    bend_at(corners, index).area() > 0
      and not bend_at(corners, index).is_straight(slack)
      and every other in 0..corners.size {
        other == index or is_inside_bend(bend_at(corners, index), corners[other])
      }
  }
}

spec fn is_inside_bend(bend: Bend, node: Node) -> Bool {
  node != bend.corner
    and signed_area(bend.before, bend.corner, node) >= 0
    and signed_area(bend.corner, bend.after, node) >= 0
}

spec fn are_apart(corners: [Node], slack: u8) -> Bool {
  corners.size > 0
    and not is_same_place(corners[corners.size - 1], corners[0], slack)
    and every index in 1..corners.size {
      not is_same_place(corners[index - 1], corners[index], slack)
    }
}

// Leaves out each corner that repeats the one before it, and any at the end that repeat the first.
pub fn distinct_indexes(corners: [Node], slack: u8) -> List<Int> {
  claim every index in result { 0 <= index < corners.size }
  claim if are_apart(corners, slack) { result == range_list(0, corners.size) }

  var indexes = List<Int>()
  for index, corner in corners {
    if indexes.last() is some(last) and is_same_place(corners[last], corner, slack) { continue }
    indexes.push(index)
  }

  while indexes is [_, .., last] and is_same_place(corners[last], corners[0], slack) {
    _ = indexes.pop()
  }

  indexes
}

fn is_same_place(a: Node, b: Node, slack: u8) -> Bool {
  (b.x - a.x).abs() <= slack and (b.y - a.y).abs() <= slack
}

pub fn is_flat(corners: [Node], slack: u8) -> Bool {
  every index in 0..corners.size { bend_at(corners, index).is_straight(slack) }
}

// Whether the polygon is convex and runs counterclockwise. A star turns left at every corner too,
// but goes around more than once.
pub fn is_convex(corners: [Node], slack: u8) -> Bool {
  claim if is_clearly_convex(corners, slack) { result } by { goes_around_once(corners, slack) }

  var laps = 0
  for index in 0..corners.size {
    // With no dents, the laps are just the troughs.
    invariant if is_clearly_convex(corners, slack) { laps == trough_count(corners, index) }

    bend = bend_at(corners, index)
    if bend.area() >= 0 {
      if bend.is_trough() { laps += 1 }
    } else {
      if not bend.is_straight(slack) or bend.doubles_back() { return false }
      if bend.is_peak() { laps -= 1 }
    }
  }

  laps == 1
}

// A corner and its neighbors.
data Bend { before: Node, corner: Node, after: Node }

fn bend_at(corners: [Node], index: Int) -> Bend {
  require 0 <= index < corners.size

  last = corners.size - 1
  Bend {
    before: corners[if index == 0 { last } else { index - 1 }],
    corner: corners[index],
    after: corners[if index == last { 0 } else { index + 1 }],
  }
}

fn Bend.area(self) -> i128 { signed_area(@before, @corner, @after) }
fn Bend.is_trough(self) -> Bool { is_below(@corner, @before) and is_below(@corner, @after) }
fn Bend.is_peak(self) -> Bool { is_below(@before, @corner) and is_below(@after, @corner) }

// Whether the two sides lie on one line, even if the second doubles back.
fn Bend.is_straight(self, slack: u8) -> Bool {
  @area().abs()
    <= i128(slack) * (block_distance(@before, @corner) + block_distance(@corner, @after))
}

fn Bend.doubles_back(self) -> Bool {
  i128(@corner.x - @before.x) * (@after.x - @corner.x)
      + i128(@corner.y - @before.y) * (@after.y - @corner.y)
    <= 0
}

// Ties go by x, so that a level side has a lower end too.
fn is_below(a: Node, b: Node) -> Bool { a.y < b.y or (a.y == b.y and a.x < b.x) }

fn block_distance(a: Node, b: Node) -> Int { (b.x - a.x).abs() + (b.y - a.y).abs() }
