import ../geometry/grid { integer_grid }
import ../tests/helpers { box, nodes }
import ../tests/model { Pair }
import ./merged { Merged }
import ./pinholes { filled }

// Fills the pinholes of some merged contours, whose nodes are `unit` apart.
fn shapes_in(contours: [List<Node>], least: F64, unit: F64 = 1.0) -> List<Shape> {
  shapes_of(filled(Merged { contours: copy contours }, least, unit), integer_grid)
}

fn shape(outer: [Node], holes: [List<Node>] = []) -> Shape {
  Shape {
    outer: points_of(outer, integer_grid),
    holes: holes.map(hole => points_of(hole, integer_grid)),
  }
}

// Turns a contour around, and keeps its first corner.
fn hole(contour: [Node]) -> List<Node> { contour[..1] + contour[1..].reversed() }

test "each hole goes to the shape around it, and an island is a shape of its own" {
  (low, high) = (hole(box(4, 1, 9, 9)), hole(box(5, 11, 9, 19)))
  (island, lake) = (box(5, 2, 8, 8), hole(box(6, 3, 7, 7)))
  expect shapes_in([lake, high, island, box(0, 0, 10, 20), low], 0.0)
    == [shape(box(0, 0, 10, 20), [low, high]), shape(island, [lake])]
}

test "holes that touch each other, or the middle of a side, are still separate holes" {
  steep = nodes([(0, 5), (1, 8), (2, 8)])
  (upper, lower) = (nodes([(0, 5), (4, 7), (4, 6)]), nodes([(0, 5), (4, 4), (4, 2)]))
  expect shapes_in([box(0, 0, 9, 9), lower, upper, steep], 0.0)
    == [shape(box(0, 0, 9, 9), [steep, lower, upper])]
}

test "blank that's closed in by several shapes isn't a hole, so it's never filled" {
  diamond = nodes([(0, 1), (1, 2), (2, 1), (1, 0)])
  corners: List<List<Pair>> = [
    [(0, 0), (1, 0), (0, 1)],
    [(0, 1), (1, 2), (0, 2)],
    [(1, 0), (2, 0), (2, 1)],
    [(1, 2), (2, 1), (2, 2)],
  ]

  expect shapes_in([box(0, 0, 2, 2), diamond], each(0.0, 100.0))
    == corners.map(pairs => shape(nodes(pairs)))
}

test "a pinhole is filled with all its islands, and the holes above it are kept" {
  (pinhole, large) = (hole(box(1, 1, 9, 9)), hole(box(2, 10, 19, 19)))
  islands = [box(2, 2, 7, 5), hole(box(3, 3, 4, 4)), box(3, 6, 4, 7)]
  contours = islands[..] + [box(0, 0, 20, 20), pinhole, large, box(3, 11, 4, 12), box(3, 30, 4, 31)]
  expect shapes_in(contours, 64.5)
    == [shape(box(0, 0, 20, 20), [large]), shape(box(3, 11, 4, 12)), shape(box(3, 30, 4, 31))]
}

test "a hole's area is compared exactly, even if it's too near the least for floats to tell" {
  side = 1 << 50
  (frame, least) = (box(-9, -9, 2 * side, 2 * side), F64(side) * F64(side))
  (equal, less) = (hole(box(0, 0, side, side)), hole(box(0, 0, side - 1, side + 1)))
  expect shapes_in([frame, equal], least) == [shape(frame, [equal])]
  expect shapes_in([frame, less], least) == [shape(frame)]
  expect shapes_in([frame, equal], F64.max_value()) == [shape(frame)]
}

test "a hole's area counts times the unit squared, exactly" {
  (frame, window) = (box(-9, -9, 20, 20), hole(box(0, 0, 10, 10)))

  // As floats, 0.1 is a little more than it looks, and 0.3 a little less.
  (unit, least, is_kept) = each(
    (0.5, 25.0, true),
    (0.5, 25.0.nextafter(26.0), false),
    (0.1, 1.0, true),
    (0.1, 1.0.nextafter(2.0), false),
    (0.3, 9.0, false),
    (0.3, 9.0.nextafter(8.0), true),
    (5e-324, 0.0, true),
    (5e-324, 5e-324, false),
    (1e200, F64.max_value(), true),
  )

  expect shapes_in([frame, window], least, unit)
    == [if is_kept { shape(frame, [window]) } else { shape(frame) }]
}
