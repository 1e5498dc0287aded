import random { Rng }
import ../tests/helpers { nodes, scaled }
import ../tests/model { comes_within, do_cross, exact_winding, segments_of }

fn merged_freely(contours: [List<Node>], whole: Int) -> List<List<Node>> {
  var allowance = Allowance { crossings: 1_000_000 }
  merge([Layer { contours: copy contours }], Coarseness { whole }, edit allowance).contours
}

fn moved_to(take contours: List<List<Node>>, coarseness: Coarseness) -> List<List<Node>> {
  coarsen(Merged { contours }, coarseness).contours
}

test "an exact border isn't bent, even by a corner that's a hair from a side" {
  contours = [nodes([(0, 0), (100, 1), (0, 9)]), nodes([(1, 0), (5, -9), (9, -5)])]
  expect merged_freely(contours, 1) == contours
}

test "a side bends to meet a corner that would round to its far side, which counts as a crossing" {
  contours = [nodes([(0, 0), (80, 8), (0, 80)]), nodes([(32, -40), (56, -40), (56, 5)])]
  expect merged_freely(contours, 8)[0] == nodes([(0, 0), (7, 1), (10, 1), (0, 10)])

  var allowance = Allowance { crossings: 0 }
  expect merge(
    [Layer { contours }],
    Coarseness { whole: 8 },
    edit allowance,
  ) fails TooManyCrossings {}
}

test "a line along the rim of a cell cuts it just if its points round to that cell" {
  (origin, offset) = (Node { x: 0, y: 0 }, each(-2..=2))
  ends = each(nodes([(offset, -9), (offset, 9)]), nodes([(-9, offset), (9, offset)]))
  line = each(Edge { from: ends[0], to: ends[1] }, Edge { from: ends[1], to: ends[0] })
  expect Cells { low: origin, high: origin }.are_cut_by(line, Coarseness { whole: 2 })
    == (-1 <= offset < 1)
}

test "a line cuts just the cells that it passes through, if their rims are between nodes" {
  // This cell runs from 1.25 to 3.75, in both x and y.
  (node, sum) = (Node { x: 1, y: 1 }, each(0..10))
  ends = nodes([(-9, sum + 9), (sum + 9, -9)])
  line = each(Edge { from: ends[0], to: ends[1] }, Edge { from: ends[1], to: ends[0] })
  expect Cells { low: node, high: node }.are_cut_by(line, Coarseness { whole: 2, parts: 1 << 51 })
    == (3 <= sum <= 7)
}

// On so small a grid, most sides pass through the cells of other corners, and many graze them.
fn random_scrawl(edit rng: Rng, size: Int) -> List<Node> {
  List.filled_by(rng.between(3, 12), _ => {
    Node { x: rng.between(-size, size), y: rng.between(-size, size) }
  })
}

test "rounding crosses no sides, and changes nothing that's over half a spacing away" (seed: u64) {
  var rng = random.new(seed)
  coarseness = [1, 1, 2, 4, 1 << 40][rng.below(5)]
  size = coarseness * [2, 5, 30][rng.below(3)]
  contours = List.filled_by(rng.between(1, 4), _ => random_scrawl(edit rng, size))

  // The model counts in eighths.
  (given, border) =
    (scaled(contours, 8), scaled(merged_freely(contours, coarseness), 8 * coarseness))
  (edges, sides) = (given.flat_map(segments_of), border.flat_map(segments_of))
  expect not sides.any(one => sides.any(other => do_cross(one, other)))

  for _ in 0..500 {
    spot = (rng.between(-9 * size, 9 * size), rng.between(-9 * size, 9 * size))
    winding = exact_winding(border, spot)
    expect 0 <= winding <= 1
    expect (winding == 1) == (exact_winding(given, spot) > 0)
      or edges.any(edge => comes_within(edge, spot, 4 * coarseness))
  }
}

test "a border that's on the coarser grid already isn't bent as it's moved there" {
  contours = [nodes([(0, 0), (500, 5), (0, 45)]), nodes([(5, 0), (25, -45), (45, -25)])]
  moved = moved_to(contours, Coarseness { whole: 2, parts: 1 << 51 })
  expect moved.map(contour => contour.sorted_by(node => (node.x, node.y)))
    == [nodes([(0, 0), (0, 18), (200, 2)]), nodes([(2, 0), (10, -18), (18, -10)])]
}

test "moving a border crosses no sides, and changes nothing that's over half a cell away" (
  seed: u64,
) {
  var rng = random.new(seed)
  scale = [1, 1, 8, 1 << 40][rng.below(4)]
  quarters = rng.between(4 * scale, 16 * scale)
  coarseness = Coarseness { whole: quarters / 4, parts: (quarters % 4) << 50 }
  size = scale * [5, 30, 100][rng.below(3)]
  contours = merged_freely(List.filled_by(rng.between(1, 4), _ => random_scrawl(edit rng, size)), 1)

  // The model counts in eighths of the finer spacing.
  (given, border) = (scaled(contours, 8), scaled(moved_to(contours, coarseness), 2 * quarters))
  (edges, sides) = (given.flat_map(segments_of), border.flat_map(segments_of))
  expect not sides.any(one => sides.any(other => do_cross(one, other)))

  for _ in 0..500 {
    spot = (rng.between(-9 * size, 9 * size), rng.between(-9 * size, 9 * size))
    winding = exact_winding(border, spot)
    expect 0 <= winding <= 1
    expect winding == exact_winding(given, spot)
      or edges.any(edge => comes_within(edge, spot, quarters))
  }
}
