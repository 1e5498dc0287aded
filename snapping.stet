// Puts a border on a grid, without letting any part of it pass through another.
//
// If only the corners were rounded, one could hop over a side that's near it. So a side is also
// bent through the node of each corner whose cell it passes through. That's known as snap rounding.
// No point moves by more than half a spacing in x or y. Sides may end up on top of each other, but
// they never cross, so the winding count is still 0 or 1 everywhere.

import ./contours { Edge }
import ./grid { Node }
import ./overlay { Allowance, Side, TooManyCrossings, comes_before, overlay_of }

// Returns contours that wind once around all where the given ones have a positive winding count.
// They're on a grid whose spacing is `coarseness` times as large.
pub fn merged(
  contours: [List<Node>],
  coarseness: Int,
  edit allowance: Allowance,
) -> List<List<Node>> fails TooManyCrossings {
  require coarseness >= 1

  overlay = overlay_of(contours, coarseness, edit allowance)

  // A border that's on the grid already stays exact, however close its corners come to its sides.
  var bends = Map<Int, List<Node>>()
  if not overlay.is_exact { bends = bends_of(overlay.sides, coarseness, edit allowance) }

  overlay.cycles().map(cycle => {
    var contour = List<Node>()
    for index in cycle {
      contour.push(overlay.sides[index].start)
      if bends.get(index) is some(nodes) { contour.extend(nodes) }
    }

    contour
  })
}

// The cells of all the nodes from one to another, in both x and y.
data Cells { low: Node, high: Node }

fn cells_around(nodes: [Node]) -> Cells {
  require not nodes.is_empty()

  var low = nodes[0], high = nodes[0]
  for node in nodes { (low, high) = (low.lower_left(node), high.upper_right(node)) }

  Cells { low, high }
}

// The nodes that a side's ends round to. They're kept with its index, since looking them up at
// every turn would take most of a border's time.
data Span { start: Node, end: Node, index: Int }

// Some corners' nodes, and the sides that may pass through their cells.
data Patch { nodes: List<Node>, spans: List<Span> }

// A patch with no more nodes than this isn't worth dividing.
const few_nodes = 8

// Returns the nodes that each side has to bend through, in order. A bundle of hairlines can need
// far more of them than it has corners, so each one counts as a crossing.
fn bends_of(sides: [Side], coarseness: Int, edit allowance: Allowance) -> Map<Int, List<Node>>
    fails TooManyCrossings {
  var patches: List<Patch> = [whole_patch(sides)], bends = Map<Int, List<Node>>()
  while patches.pop() is some(patch) {
    if patch.nodes.size > few_nodes {
      for nodes in halves_of(patch.nodes) {
        cells = cells_around(nodes)
        spans = patch.spans.filter(span => cells.meet(span, sides, coarseness))
        patches.push(Patch { nodes, spans })
      }

      continue
    }

    for span in patch.spans {
      for node in patch.nodes {
        cell = Cells { low: node, high: node }
        if node != span.start and node != span.end and cell.meet(span, sides, coarseness) {
          allowance.spend(1)
          bends.get_or_insert(span.index, []).push(node)
        }
      }
    }
  }

  for index, edit nodes in bends {
    start = sides[index].start
    nodes.sort_by_int(node => (node.x - start.x).abs() + (node.y - start.y).abs())
  }

  bends
}

fn whole_patch(sides: [Side]) -> Patch {
  var nodes = sides.map(side => side.start)
  spans = List.filled_by(sides.size, index => {
    Span { start: nodes[index], end: nodes[sides[index].next], index }
  })

  nodes.sort_with(comes_before)
  nodes.dedup()
  Patch { nodes, spans }
}

// Cuts across the longer way, so that nodes which differ are never all on one side.
fn halves_of(nodes: [Node]) -> [List<Node>; 2] {
  Cells { low, high } = cells_around(nodes)
  is_wide = high.x - low.x >= high.y - low.y
  var first = List<Node>(), second = List<Node>()
  for node in nodes {
    is_first = if is_wide { 2 * node.x < low.x + high.x } else { 2 * node.y < low.y + high.y }
    if is_first { first.push(node) } else { second.push(node) }
  }

  [first, second]
}

fn Cells.have(self, node: Node) -> Bool {
  @low.x <= node.x <= @high.x and @low.y <= node.y <= @high.y
}

// Whether a side passes through any of the cells.
inline fn Cells.meet(self, span: Span, sides: [Side], coarseness: Int) -> Bool {
  low = @low.upper_right(span.start.lower_left(span.end))
  high = @high.lower_left(span.start.upper_right(span.end))
  if low.x > high.x or low.y > high.y { return false }
  @have(span.start) or Cells { low, high }.are_cut_by(sides[span.index].line, coarseness)
}

// The line is on the finer grid. Since halves round up, it counts as being a hair to the right of
// where it is, and far less than that above it.
fn Cells.are_cut_by(self, line: Edge, coarseness: Int) -> Bool {
  (width, height) = (i128(line.to.x - line.from.x), i128(line.to.y - line.from.y))
  hair = if height != 0 { height.sign() } else { -width.sign() }

  // Both of these are measured across the line, in the same units.
  to_middle = width * ((@low.y + @high.y) * coarseness - 2 * line.from.y)
    - height * ((@low.x + @high.x) * coarseness - 2 * line.from.x)
  middle_to_rim = width.abs() * ((@high.y - @low.y + 1) * coarseness)
    + height.abs() * ((@high.x - @low.x + 1) * coarseness)

  (2 * to_middle + hair).abs() < 2 * middle_to_rim
}
