// Finds the exact border of the region where some contours have a positive winding count.
//
// A line passes over the contours from left to right, and stops at each corner and each crossing.
// It visits points with the same x from the bottom up, so an upright edge acts as if it leaned a
// little to the right. The edges that it's cutting are kept in order, each with the winding count
// just above it. An edge is part of the border wherever it has ink on just one side.

import ../geometry/grid { Edge, Node, comes_before }
import ./allowance { Allowance, TooManyCrossings }
import ./coarseness { Coarseness, same_grid }
import ./column { Column }
import ./corners { Corners }
import ./position { Position, crossing_of, is_sooner }

// A straight stretch of the border, with ink on its left. It ends where the next one starts, which
// is wherever the border turns or touches itself.
pub data Side {
  line: Edge,  // The side is part of this, and runs the same way.
  start: Node,  // The nearest node to where it starts.
  next: Int,  // Where the border touches itself, this is the side that bounds the same ink.
  below: Int?,  // An earlier side of the ink or blank that's just below this one's left end.
  is_rounded: Bool = false,  // If this is false, it truly starts at that node.
  is_crossing: Bool = false,  // Whether it starts where two edges cross.
}

// A border whose lines are on the contours' grid, and whose corners may be on a coarser one.
pub data Overlay {
  coarseness: Coarseness,  // That of the grid which the sides' starts are rounded to.
  sides: List<Side> = [],  // In order of their left ends, and then from the bottom up.
  crossings: Size = 0,     // How many of the sides start at one.
}

pub fn Overlay.is_exact(self) -> Bool { not @sides.any(side => side.is_rounded) }

// Rounds the corners of an exact border to a coarser grid, unless they're all on it already.
pub fn Overlay.coarsened(take self, coarseness: Coarseness) -> Overlay {
  require @coarseness == same_grid

  is_rounded = not @sides.all(side => coarseness.divides(side.start))
  for edit side in @sides {
    (side.start, side.is_rounded) = (coarseness.nearest(side.start), is_rounded)
  }

  @coarseness = coarseness
  self
}

// Where a side ends, before rounding.
pub fn Overlay.true_end(self, side: Side) -> Position {
  require @coarseness == same_grid

  next = @sides[side.next]
  if not next.is_rounded { return Position { node: next.start } }
  crossing_of(side.line, next.line) else panic("ink only touches itself at nodes")
}

// Adds the border's true corners, so that it can be overlaid again with no loss.
pub fn Overlay.add_to(self, edit corners: Corners) {
  for side in @sides {
    next = @sides[side.next]
    if next.is_crossing {
      corners.add_joint(side.line, @true_end(side), next.line)
    } else {
      corners.add(side.line.from, next.start, next.line.to)
    }
  }
}

// All the edges that run along one line where it's being cut.
data Strand {
  edge: Edge,         // The one that goes on farthest, from its left end to its right.
  weight: Int,        // How much greater the winding count is above the strand than below it.
  count: Int,         // How many edges it has. A border's side may stop short of its edge's end.
  winding: Int = 0,   // The count just above.
  side: Int? = none,  // The side that it's drawing, or else the one that the strand below had.
}

// Ordinary writing hides far fewer crossings than this for each corner.
const hidden_per_corner = 2

// Crossings that are hidden inside the ink take time and not memory, but there has to be some limit
// on them too, so they get as large an allowance as those on the border.
pub fn overlay_of(take corners: Corners, coarseness: Coarseness, allowance: Allowance) -> Overlay
    fails TooManyCrossings {
  scan(corners, coarseness, allowance, extra_hidden: allowance.crossings)
    else fail TooManyCrossings {}
}

// This is for ink that could be divided instead. It returns none as soon as the ink is found to be
// piled up, so that it hides far more crossings than it has corners.
pub fn overlay_unless_piled(
  take corners: Corners,
  coarseness: Coarseness,
  allowance: Allowance,
) -> Overlay? fails TooManyCrossings {
  scan(corners, coarseness, allowance, extra_hidden: 0)
}

// The allowance limits the crossings on the border. This gives up, and returns none, once hidden
// ones have outnumbered the corners that it's passed by too much, and by `extra_hidden` more.
fn scan(
  take corners: Corners,
  coarseness: Coarseness,
  allowance: Allowance,
  extra_hidden: Int,
) -> Overlay? fails TooManyCrossings {
  require coarseness.is_whole()

  // With a head start, a large drawing isn't given up for one knot at its left end.
  var patience = extra_hidden + 64 + corners.count() / 16
  corners.sort()
  var crossings = Heap<Position>()
  var column = Column<Strand>.new(), leaving = List<Strand>(), overlay = Overlay { coarseness }
  while next_stop(corners, edit crossings) is some(stop) {
    run = column.find(strand => stop.side_of(strand.edge))
    (below, arriving, above) = (column.below(run), column.items(run), column.above(run))
    passing = arriving.count(strand => not stop.is_at(strand.edge.to))
    (corner_count, side_count) = (corners.count(), overlay.sides.size)

    leaving.clear()
    leaving.extend(arriving)
    has_joint = corners.take_at(stop, (edge, weight) => add_edge(edit leaving, edge, weight))
    fan_out(edit leaving, below?.winding else 0)
    overlay.connect(stop, has_joint or passing > 1, arriving, edit leaving, below?.side)

    allowance.check(overlay.crossings)
    is_hidden = corners.count() == corner_count and overlay.sides.size == side_count
    patience += if is_hidden { -max(passing - 1, 0) } else { hidden_per_corner }
    if patience < 0 { return none }

    // Two strands are next to each other at some time before they cross.
    foresee(edit crossings, below, leaving.first() else above)
    foresee(edit crossings, leaving.last(), above)
    column.replace(run, leaving)
  }

  overlay
}

// Returns the first corner or crossing, and removes all the crossings that are there.
fn next_stop(corners: Corners, edit crossings: Heap<Position>) -> Position? {
  corner = corners.first()
  crossing: Position = crossings.peek() else return corner
  if corner is some(position) and is_sooner(position, crossing) { return corner }
  while crossings.peek() is some(first) and first.compare(crossing) == 0 {
    crossings.pop(is_sooner)
  }

  crossing
}

// An edge adds its weight to its line at its left end, and takes it back at its right end. Either
// way, that's 1 at the corner that it leaves, and -1 at the corner that it reaches.
fn add_edge(edit strands: List<Strand>, outward: Edge, weight: Int) {
  if comes_before(outward.from, outward.to) {
    strands.push(Strand { edge: outward, weight, count: 1 })
  } else if outward.from != outward.to {
    strands.push(Strand { edge: outward.reversed(), weight, count: -1 })
  }
}

// This is positive if the other strand rises more steeply, and 0 if they're parallel.
fn Strand.turn_to(self, other: Strand) -> i128 {
  (one, two) = (@edge, other.edge)
  i128(one.to.x - one.from.x) * (two.to.y - two.from.y)
    - i128(one.to.y - one.from.y) * (two.to.x - two.from.x)
}

// Puts the strands that leave a stop in order, with one for each line. One whose edges cancel out
// is kept too, since it knows how far the longer of them goes on.
fn fan_out(edit strands: List<Strand>, winding_below: Int) {
  strands.sort_with((one, other) => one.turn_to(other) > 0)
  var count = 0
  for index in 0..strands.size {
    strand = strands[index]
    if count > 0 and strands[count - 1].turn_to(strand) == 0 {
      edit merged = strands[count - 1]
      merged.weight += strand.weight
      merged.count += strand.count
      if comes_before(merged.edge.to, strand.edge.to) { merged.edge = strand.edge }
    } else {
      strands[count] = Strand { edge: strand.edge, weight: strand.weight, count: strand.count }
      count += 1
    }
  }

  strands.truncate(count)
  strands.retain(strand => strand.count > 0)
  var winding = winding_below
  for edit strand in strands {
    winding += strand.weight
    strand.winding = winding
  }
}

fn foresee(edit crossings: Heap<Position>, lower: Strand?, upper: Strand?) {
  if lower is some(low) and upper is some(high) and low.turn_to(high) < 0 {
    if crossing_of(low.edge, high.edge) is some(crossing) { crossings.push(crossing, is_sooner) }
  }
}

fn Strand.has_ink_above(self) -> Bool { @winding > 0 }
fn Strand.is_border(self) -> Bool { @has_ink_above() != (@winding - @weight > 0) }

// Ends the sides that arrive at a stop, starts those that leave it, and joins them up.
fn Overlay.connect(
  edit self,
  stop: Position,
  is_crossing: Bool,
  arriving: [Strand],
  edit leaving: [Strand],
  side_below: Int?,
) {
  passing_side = side_running_straight(arriving, leaving)

  // These go counterclockwise around the stop, each with whether it starts there.
  var spokes = List<(Int, Bool)>(), below = side_below
  for edit strand in leaving {
    if not strand.is_border() {
      strand.side = below
    } else if passing_side is not none {
      strand.side = passing_side
    } else {
      (index, is_rightward) = (@sides.size, strand.has_ink_above())
      line = if is_rightward { strand.edge } else { strand.edge.reversed() }
      @sides.push(Side { line, start: line.from, next: index, below })
      spokes.push((index, is_rightward))
      strand.side = index
    }

    below = strand.side
  }

  if passing_side is not none { return }
  for _, strand in reverse arriving {
    if strand.is_border() and strand.side is some(index) {
      // The strand may have taken on a longer edge since the side began.
      edit line = @sides[index].line
      if strand.has_ink_above() { line.to = strand.edge.to } else { line.from = strand.edge.to }
      spokes.push((index, not strand.has_ink_above()))
    }
  }

  // Each wedge of ink lies between a side that starts here and the next spoke, which ends here.
  for at, (index, starts_here) in spokes {
    if not starts_here { continue }
    @sides[spokes[(at + 1) % spokes.size].0].next = index
    edit side = @sides[index]
    side.is_rounded = @coarseness != same_grid or not stop.is_node()
    side.start = if side.is_rounded { stop.rounded(@coarseness) } else { stop.node }
    side.is_crossing = is_crossing
    if is_crossing { @crossings += 1 }
  }
}

// Returns the side that goes on past a stop, if it's the only one there and doesn't turn. Rounding
// would bend it if it had a corner at each edge that meets it from inside the ink.
fn side_running_straight(arriving: [Strand], leaving: [Strand]) -> Int? {
  (from, to) = (try only_border(arriving), try only_border(leaving))
  if from.turn_to(to) == 0 { from.side } else { none }
}

fn only_border(strands: [Strand]) -> Strand? {
  if strands.count(Strand.is_border) == 1 { strands.first_where(Strand.is_border) } else { none }
}

// Follows each side to the next until they close, and returns their indexes.
pub fn Overlay.cycles(self) -> List<List<Int>> {
  var is_used = List.filled(@sides.size, false), cycles = List<List<Int>>()
  for first in 0..@sides.size {
    var cycle = List<Int>(), index = first
    while not is_used[index] {
      is_used[index] = true
      cycle.push(index)
      index = @sides[index].next
    }

    if not cycle.is_empty() { cycles.push(cycle) }
  }

  cycles
}
