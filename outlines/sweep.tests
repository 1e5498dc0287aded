import vectors { vec2 }
import ../geometry/grid { Point }
import ../tests/figures { winding_at }
import ../tests/helpers { nodes, two_by_two }

const diamond: List<(Int, Int)> = [(0, -1), (1, 0), (0, 1), (-1, 0)]

fn swept(polygons: [List<Node>]) -> List<List<Node>> {
  var sweep = Sweep(polygons[0])
  for corners in polygons[1..] { sweep.move_to(corners) }
  sweep.finish()
}

// The outline of a polygon that's dragged along a path, which has to be one contour. It's listed
// from its least corner.
fn dragged(polygon: [(Int, Int)], path: [(Int, Int)]) -> List<Node> {
  [contour] = swept(nodes(path).map(at => nodes(polygon).map(corner => corner.plus(at))))
    else panic("expected one contour")
  start = contour.find_min_by(node => (node.x, node.y)) else panic("a contour has corners")
  contour[start..] + contour[..start]
}

expect dragged(two_by_two, [(0, 0)]) == nodes(two_by_two)
expect dragged(two_by_two, [(0, 0), (0, 0)]) == nodes(two_by_two)

test "a square that moves along its sides leaves a rectangle, however many stops it makes" {
  expect dragged(two_by_two, [(0, 0), (1, 0), (5, 0), (8, 0)])
    == nodes([(0, 0), (10, 0), (10, 2), (0, 2)])
}

test "a square that moves aslant leaves a hexagon" {
  expect dragged(two_by_two, [(0, 0), (5, 3)])
    == nodes([(0, 0), (2, 0), (7, 3), (7, 5), (5, 5), (0, 2)])
}

test "the leading corners switch where the path turns" {
  // The outer side of the turn follows the nib's side from (5, -1) to (6, 0), and the inner side
  // loops back through the inside of the stroke.
  expect dragged(diamond, [(0, 0), (5, 0), (5, 5)])
    == nodes([(-1, 0), (0, -1), (5, -1), (6, 0), (6, 5), (5, 6), (4, 5), (4, 0), (5, 1), (0, 1)])
}

test "a side that pivots leaves a bow tie, and not the hull of its two places" {
  // A bar's ends move by 400,000 in opposite directions, so its top side pivots at (0, 1000).
  level = nodes([(-1_000_000, 0), (1_000_000, 0), (1_000_000, 1000), (-1_000_000, 1000)])
  tilted = level.map(corner => Node { ..corner, y: corner.y + corner.x * 2 / 5 })
  contours = swept([level, tilted]).map(as_points)
  expect contours.size == 1 and contours[0].size == 6  // Four corners and two pivots.
  expect winding_at(contours, vec2(500_000.0, 100_000.0)) == 1
  expect winding_at(contours, vec2(-500_000.0, -100_000.0)) == 1
  expect winding_at(contours, vec2(0.0, 1020.0)) == 0
  expect winding_at(contours, vec2(0.0, -20.0)) == 0
}

type Small = Int where 0 <= it <= 4
type Quadrilaterals = List<[(Small, Small); 4]> where 1 <= it.size <= 5

fn as_points(contour: [Node]) -> List<Point> { contour.map(at => vec2(F64(at.x), F64(at.y))) }

test "no move takes ink away, even if the polygon turns inside out" (shapes: Quadrilaterals) {
  // At the larger size, there's room for pivots.
  size = each(1, 1000)
  polygons = shapes.map(shape => shape.map(((x, y)) => Node { x: x * size, y: y * size }))
  count = polygons.size
  before = if count > 1 { swept(polygons[..count - 1]).map(as_points) } else { [] }
  after = swept(polygons).map(as_points)
  for index in 0..144 {
    spot = vec2(F64(index % 12) / 3.0 + 0.011, F64(index / 12) / 3.0 + 0.0173) * F64(size)
    expect winding_at(after, spot) >= max(winding_at(before, spot), 0)
    expect winding_at(after, spot) >= winding_at([as_points(polygons[count - 1])], spot)
  }
}
