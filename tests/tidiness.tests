// A slow, plain version of the rules about a border's shapes and contours, in exact arithmetic.

import ../penstroke { Point, Shape }
import ./model { Pair, comes_within, do_cross, exact_winding, segments_of, turn }

// Counts in halves of the spacing, so that the middle of each side is a whole number too.
pub fn in_halves(contour: [Point], spacing: F64) -> List<Pair> {
  contour.map(corner => {
    halves = corner / spacing * 2.0
    pair = (halves.x.to_int() else panic("it's in range"), halves.y.to_int() else panic("so is y"))
    expect F64(pair.0) == halves.x and F64(pair.1) == halves.y
    expect pair.0 % 2 == 0 and pair.1 % 2 == 0
    pair
  })
}

// This is twice the area, and is negative if the contour runs clockwise.
pub fn doubled_area(contour: [Pair]) -> i128 {
  var area = i128(0)
  for (from, to) in segments_of(contour) { area += i128(from.0 - to.0) * (from.1 + to.1) }
  area
}

fn is_on(contour: [Pair], spot: Pair) -> Bool {
  segments_of(contour).any(side => comes_within(side, spot, 0))
}

fn expect_simple(contour: [Pair]) {
  expect contour.size >= 3 and contour[0] == contour.min()
  sides = segments_of(contour)
  for index, (from, to) in sides {
    expect turn(from, to, contour[(index + 2) % contour.size]) != 0
    expect sides.count(side => comes_within(side, from, 0)) == 2
    expect not sides.any(side => do_cross(side, (from, to)))
  }
}

// Whether one contour is inside another. They may only meet at points, and mustn't cross there.
pub fn is_inside(inner: [Pair], outer: [Pair]) -> Bool {
  var answers = Set<Bool>()
  outer_sides = segments_of(outer)
  for side in segments_of(inner) {
    expect not outer_sides.any(other => do_cross(side, other))
    var cuts = outer.filter(corner => comes_within(side, corner, 0)) + [side.0, side.1]
    cuts.sort()
    cuts.dedup()
    for index in 1..cuts.size {
      (from, to) = (cuts[index - 1], cuts[index])
      middle = ((from.0 + to.0) / 2, (from.1 + to.1) / 2)
      expect not outer_sides.any(other => comes_within(other, middle, 0))
      answers.add(exact_winding([outer], middle) != 0)
    }
  }

  expect answers.size == 1
  answers.has(true)
}

// A shape falls into pieces just if some of its contours touch in a ring.
fn expect_connected(contours: [List<Pair>]) {
  var groups = List.filled_by(contours.size, index => index)
  for spot in Set.of(contours.join([])) {
    touching = List.filled_by(contours.size, at => at).filter(at => is_on(contours[at], spot))
    joined = Set.of(touching.map(index => groups[index]))
    expect joined.size == touching.size
    groups = groups.map(group => if joined.has(group) { groups[touching[0]] } else { group })
  }
}

pub fn expect_tidy(shapes: [Shape], spacing: F64) {
  outers = shapes.map(shape => in_halves(shape.outer, spacing))
  holes = shapes.map(shape => shape.holes.map(hole => in_halves(hole, spacing)))
  expect outers.is_sorted()
  for index, outer in outers {
    expect holes[index].is_sorted() and doubled_area(outer) > 0
    expect holes[index].all(hole => doubled_area(hole) < 0 and is_inside(hole, outer))
    expect_connected(holes[index] + [outer])
  }

  // Outer contours and holes have to take turns, from the outside in.
  contours = outers + holes.join([])
  var depths = List<Int>()
  for index, contour in contours {
    expect_simple(contour)
    var depth = 0
    for at, other in contours {
      if at != index and is_inside(contour, other) { depth += 1 }
    }

    expect (depth % 2 == 0) == (index < outers.size)
    depths.push(depth)
  }

  // Nothing comes between a hole and its own outer contour.
  owners = List.filled_by(outers.size, index => List.filled(holes[index].size, index)).join([])
  for index, owner in owners { expect depths[outers.size + index] == depths[owner] + 1 }
}

// Fills the holes of an integer border that enclose less than `least`.
pub fn filled(shapes: [Shape], least: F64) -> List<Shape> {
  var expected = List<Shape>()
  pinholes = shapes
    .flat_map(shape => copy shape.holes)
    .filter(hole => F64(Int(-doubled_area(in_halves(hole, 1.0)))) < 8.0 * least)

  for shape in shapes {
    outer = in_halves(shape.outer, 1.0)
    if pinholes.any(hole => is_inside(outer, in_halves(hole, 1.0))) { continue }
    expected.push(Shape { ..shape, holes: shape.holes.filter(hole => not pinholes.has(hole)) })
  }

  expected
}
