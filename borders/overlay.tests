import random { Rng }
import ../geometry/grid { signed_area }
import ../tests/helpers { box, nodes, scaled }
import ../tests/model { exact_winding }

fn overlaid(
  contours: [List<Node>],
  borders: [Overlay] = [],
  crossings: Int = 1_000_000,
) -> Overlay {
  var corners = Corners.of(contours)
  for border in borders { border.add_to(edit corners) }
  overlay_of(corners, same_grid, Allowance { crossings })
}

fn rings_of(contours: [List<Node>], crossings: Int = 1_000_000) -> List<List<Node>> {
  overlay = overlaid(contours, crossings: crossings)
  overlay.cycles().map(cycle => cycle.map(index => overlay.sides[index].start))
}

expect rings_of([]) == []

test "boxes that overlap or share a side have one border, with no corner where it runs straight" {
  other = each(box(1, 0, 4, 2), box(2, 0, 4, 2), box(0, 0, 4, 2))
  expect rings_of([box(0, 0, 2, 2), other]) == [box(0, 0, 4, 2)]
}

test "boxes that meet at a corner have a border each" {
  expect rings_of([box(2, 2, 4, 4), box(0, 0, 2, 2)]) == [box(0, 0, 2, 2), box(2, 2, 4, 4)]
}

test "an edge is still crossed after a shorter one has canceled part of it" {
  expect rings_of([box(0, 0, 9, 2), box(1, 2, 3, 4), box(5, 1, 7, 4)]) == [
    nodes([
      (0, 0),
      (9, 0),
      (9, 2),
      (7, 2),
      (7, 4),
      (5, 4),
      (5, 2),
      (3, 2),
      (3, 4),
      (1, 4),
      (1, 2),
      (0, 2),
    ]),
  ]
}

test "only a positive winding count is ink" {
  expect rings_of([box(0, 0, 2, 2).reversed()]) == []
  expect rings_of([nodes([(0, 0), (4, 4), (4, 0), (0, 4)])]) == [nodes([(0, 0), (2, 2), (0, 4)])]
}

test "a crossing between nodes only makes the border inexact if it's one of its corners" {
  spike = nodes([(0, 0), (3, 0), (1, 7)])
  expect not overlaid([spike, box(-2, 2, 5, 3)]).is_exact()
  expect overlaid([spike, box(-2, 2, 5, 3), box(-1, 0, 4, 9)]).is_exact()
}

test "each crossing counts once, however often its edges are repeated" {
  cross: List<List<Node>> = [box(-3, -1, 3, 1), box(-1, -3, 1, 3)]
  contours = each(cross, cross + cross + cross)
  expect rings_of(contours, crossings: 4).size == 1
  expect rings_of(contours, crossings: 3) fails TooManyCrossings {}
}

type Place = Int where 0 <= it <= 4
type Scrawl = List<(Place, Place)> where it.size <= 9

test "the border winds once around the ink of any contours" (one: Scrawl, other: Scrawl) {
  // Every crossing's denominator is at most 32, so at this size they're all on nodes.
  unit = 144_403_552_893_600
  contours = [one, other].map(scrawl => nodes(scrawl.map(((x, y)) => (x * unit, y * unit))))
  (given, border) = (scaled(contours, 1), scaled(rings_of(contours), 1))
  for cell in 0..25 * 25 {
    spot = (cell % 25 * (unit / 6), cell / 25 * (unit / 6))
    expect exact_winding(border, spot) == if exact_winding(given, spot) > 0 { 1 } else { 0 }
  }
}

// On the smallest grid, many sides share a line or a point. On the largest, they nearly do.
fn random_triangles(edit rng: Rng, unit: Int) -> List<List<Node>> {
  blur = if unit > 1 { 2 } else { 0 }
  List.filled_by(rng.between(0, 5), _ => {
    tips = List.filled_by(3, _ => Node {
      x: rng.between(-3, 3) * unit + rng.between(-blur, blur),
      y: rng.between(-3, 3) * unit + rng.between(-blur, blur),
    })

    if signed_area(tips[0], tips[1], tips[2]) < 0 { tips.reversed() } else { tips }
  })
}

test "overlaying borders gives just what overlaying their contours does" (seed: u64) {
  var rng = random.new(seed)
  unit = [1, 1, 20, 1 << 51][rng.below(4)]
  [a, b, c] = List.filled_by(3, _ => random_triangles(edit rng, unit)) else panic("there are three")
  in_stages = overlaid(c, [overlaid([], [overlaid(a), overlaid(b)])])
  expect in_stages.sides.map(side => (side.start, side.next, side.is_rounded))
    == overlaid(a + b + c).sides.map(side => (side.start, side.next, side.is_rounded))
}
