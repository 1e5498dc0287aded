fn round_trip(point: Point, reach: F64) -> Point {
  grid = Grid.covering(reach)
  grid.point_at(grid.nearest(point))
}

test "integers below 2^52 are on the grid" {
  value = F64(each(0, 1, 12345, (1 << 52) - 1))
  expect round_trip(vec2(value, -1.0), max(value, 1.0)) == vec2(value, -1.0)
}

test "any other point moves by at most one part in 2^52 of the reach" {
  reach = each(5e-324, 1e-300, 0.7, 1000.0, 1e300)
  point = vec2(reach, -reach / 3.0)
  expect (round_trip(point, reach) - point).max_abs_component() <= reach * F64.epsilon()
}

expect round_trip(vec2(0.0, 0.0), 0.0) == vec2(0.0, 0.0)

test "the smallest area is exact at the edge of the grid" {
  far = coordinate_limit
  (a, b, c) = (Node { x: 0, y: 0 }, Node { x: far, y: far - 1 }, Node { x: far - 1, y: far - 2 })
  expect signed_area(a, b, c) == -1 and signed_area(a, c, b) == 1 and signed_area(a, b, b) == 0
}

test "a node along a line is never to its left" (from: Node, to: Node, tenths: u8) {
  fraction = F64(tenths % 11) / 10.0
  node = node_along(from, to, fraction)
  expect signed_area(from, node, to) >= 0
  expect (from.distance_to(node) - fraction * from.distance_to(to)).abs() <= 16.0
}

expect node_along(Node { x: 0, y: 0 }, Node { x: 9, y: 3 }, 0.5) == Node { x: 5, y: 1 }
