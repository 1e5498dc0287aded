// Puts a border on a grid, without letting any part of it pass through another.
//
// If only the corners were rounded, one could hop over a side that's near it. So a side is also
// bent through the node of each corner whose cell it passes through. That's known as snap rounding.
// No point moves by more than half a spacing in x or y. Sides may end up on top of each other, but
// they never cross, so the winding count is still 0 or 1 everywhere.

import ../geometry/grid { Edge, Node, comes_before }
import ./allowance { Allowance, TooManyCrossings }
import ./coarseness { Coarseness }
import ./merged { Merged }
import ./netting { Netting }
import ./overlay { Overlay, Side }
import ./uniting { Layer, united }

// Unites the layers' ink, and rounds it to a grid whose spacing is `coarseness` times as large.
pub fn merge(layers: [Layer], coarseness: Coarseness, edit allowance: Allowance) -> Merged
    fails TooManyCrossings {
  snap_keeping_overlaps(united(layers, coarseness, allowance), edit allowance)
}

// Rounds ink that's been merged already to a coarser grid, such as that of a caller's unit.
pub fn coarsen(ink: Merged, coarseness: Coarseness) -> Merged {
  snap_canceling_overlaps(ink.overlay().coarsened(coarseness))
}

// Each contour keeps all of its bends, even where sides land on top of each other. A bundle of
// hairlines can need far more of those than it has corners, so they count as crossings too.
pub fn snap_keeping_overlaps(overlay: Overlay, edit allowance: Allowance) -> Merged
    fails TooManyCrossings {
  allowance.spend(overlay.crossings)
  patches = patches_of(overlay)
  contours = overlay.cycles().map(cycle => {
    // A cycle's sides are far apart in memory, so it's quicker to fetch them all before using any.
    spans = cycle.map(index => span_of(overlay.sides[index], overlay))
    var contour = List<Node>()
    for span in spans {
      bends = bends_of(span, patches, overlay.coarseness)
      allowance.spend(bends.size)
      contour.push(span.start)
      contour.extend(bends)
    }

    contour
  })

  Merged { contours }
}

// Sides that land on top of each other cancel out as they're found. Bends can only be many where
// that happens, so this needs no allowance, and is never refused.
fn snap_canceling_overlaps(take overlay: Overlay) -> Merged {
  patches = patches_of(overlay)
  var netting = Netting.new()
  for side in overlay.sides {
    span = span_of(side, overlay)
    netting.add_path(span.start, bends_of(span, patches, overlay.coarseness), span.end)
  }

  _ = take overlay  // Joining up the edges needs its memory.
  Merged { contours: netting.contours() }
}

// The cells of all the nodes from one to another, in both x and y.
data Cells { low: Node, high: Node }

fn cells_around(nodes: [Node]) -> Cells {
  require not nodes.is_empty()

  var low = nodes[0], high = nodes[0]
  for node in nodes { (low, high) = (low.lower_left(node), high.upper_right(node)) }

  Cells { low, high }
}

// A side's line, on the finer grid, and the nodes that its ends round to.
data Span { line: Edge, start: Node, end: Node }

fn span_of(side: Side, overlay: Overlay) -> Span {
  Span { line: side.line, start: side.start, end: overlay.sides[side.next].start }
}

// The cells around some corners' nodes. A patch with many nodes is followed by its two halves,
// which hold them instead. `next` is the index of the first patch that isn't part of it.
data Patch { cells: Cells, nodes: List<Node>, next: Int }

// A patch with no more nodes than this isn't worth dividing.
const few_nodes = 8

// Returns the corners that sides may have to bend through.
fn patches_of(overlay: Overlay) -> List<Patch> {
  // A border that's on the grid already stays exact, however close its corners come to its sides.
  if overlay.is_exact() { return [] }

  var corners = overlay.sides.map(side => side.start)
  corners.sort_with(comes_before)
  corners.dedup()

  var patches = List<Patch>(), waiting = List<List<Node>>()
  if not corners.is_empty() { waiting.push(corners) }
  while waiting.pop() is some(nodes) {
    (cells, next) = (cells_around(nodes), patches.size + 1)
    is_divided = nodes.size > few_nodes
    if is_divided { waiting.extend(halves_of(nodes, cells)) }
    patches.push(Patch { cells, nodes: if is_divided { [] } else { nodes }, next })
  }

  // A divided patch ends where its second half does.
  for index in reverse 0..patches.size {
    if patches[index].nodes.is_empty() {
      patches[index].next = patches[patches[index + 1].next].next
    }
  }

  patches
}

// Returns the nodes that a side has to bend through, in order.
fn bends_of(span: Span, patches: [Patch], coarseness: Coarseness) -> List<Node> {
  var bends = List<Node>(), index = 0
  while patches.get(index) is some(patch) {
    if not patch.cells.meet(span, coarseness) {
      index = patch.next
      continue
    }

    for node in patch.nodes {
      cell = Cells { low: node, high: node }
      if node != span.start and node != span.end and cell.meet(span, coarseness) {
        bends.push(node)
      }
    }

    index += 1
  }

  bends.sort_by_int(node => (node.x - span.start.x).abs() + (node.y - span.start.y).abs())
  bends
}

// Cuts across the longer way, so that nodes which differ are never all on one side.
fn halves_of(nodes: [Node], cells: Cells) -> [List<Node>; 2] {
  Cells { low, high } = cells
  is_wide = high.x - low.x >= high.y - low.y
  var first = List<Node>(), second = List<Node>()
  for node in nodes {
    is_first = if is_wide { 2 * node.x < low.x + high.x } else { 2 * node.y < low.y + high.y }
    if is_first { first.push(node) } else { second.push(node) }
  }

  [first, second]
}

fn Cells.have(self, node: Node) -> Bool {
  @low.x <= node.x <= @high.x and @low.y <= node.y <= @high.y
}

// Whether a side passes through any of the cells.
inline fn Cells.meet(self, span: Span, coarseness: Coarseness) -> Bool {
  low = @low.upper_right(span.start.lower_left(span.end))
  high = @high.lower_left(span.start.upper_right(span.end))
  if low.x > high.x or low.y > high.y { return false }
  @have(span.start) or Cells { low, high }.are_cut_by(span.line, coarseness)
}

// The line is on the finer grid. Since halves round up, it counts as being a hair to the right of
// where it is, and far less than that above it.
fn Cells.are_cut_by(self, line: Edge, coarseness: Coarseness) -> Bool {
  // This points up the line, or leftward if it's level, so that the hair is always to its right.
  is_upward = (line.to.y, line.from.x) > (line.from.y, line.to.x)
  (from, to) = if is_upward { (line.from, line.to) } else { (line.to, line.from) }
  (width, height) = (i128(to.x - from.x), i128(to.y - from.y))

  // These are all measured leftward across the line, and the last two are on the coarser grid.
  to_line = 2 * (width * from.y - height * from.x)
  to_middle = width * (@low.y + @high.y) - height * (@low.x + @high.x)
  middle_to_rim = width.abs() * (@high.y - @low.y + 1) + height * (@high.x - @low.x + 1)

  coarseness.times(to_middle - middle_to_rim)
    < to_line
    <= coarseness.times(to_middle + middle_to_rim)
}
