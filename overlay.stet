// Finds the exact border of the region where some contours have a positive winding count.
//
// A line passes over the contours from left to right, and stops at each corner and each crossing.
// It visits points with the same x from the bottom up, so an upright edge acts as if it leaned a
// little to the right. The edges that it's cutting are kept in order, each with the winding count
// just above it. An edge is part of the border wherever it has ink on just one side.

import ./column { Column }
import ./contours { Edge }
import ./grid { Node }
import ./position { Position, crossing_of }

// A straight stretch of the border, with ink on its left. It ends where the next one starts, which
// is wherever the border turns or touches itself.
pub data Side {
  line: Edge,   // The side runs along this, in the same direction.
  start: Node,  // This is rounded.
  next: Int,    // Where the border touches itself, this is the side that bounds the same ink.
  below: Int?,  // An earlier side of the ink or blank that's just below this one's left end.
}

// The sides are in order of their left ends, and then from the bottom up. It's exact if no side's
// start had to be rounded.
pub data Overlay { sides: List<Side> = [], is_exact: Bool = true }

// How many more crossings a drawing may have.
pub data Allowance { crossings: Int }
pub data TooManyCrossings {}

pub fn Allowance.spend(edit self, count: Size) fails TooManyCrossings {
  if count > @crossings { fail TooManyCrossings {} }
  @crossings -= count
}

data Corner { before: Node, node: Node, after: Node }

// All the edges that run along one line where it's being cut.
data Strand {
  edge: Edge,         // The one that goes on farthest, from its left end to its right.
  weight: Int,        // How much greater the winding count is above the strand than below it.
  winding: Int = 0,   // The count just above.
  side: Int? = none,  // The side that it's drawing, or else the one that the strand below had.
}

// The sides' starts are rounded to a grid whose spacing is `coarseness` times the contours'.
pub fn overlay_of(contours: [List<Node>], coarseness: Int, edit allowance: Allowance) -> Overlay
    fails TooManyCrossings {
  require coarseness >= 1

  var corners = corners_of(contours), crossings = Heap<Position>()
  var column = Column<Strand>.new(), leaving = List<Strand>(), overlay = Overlay {}
  while next_stop(corners, edit crossings) is some(stop) {
    run = column.find(strand => stop.side_of(strand.edge))
    (below, arriving, above) = (column.below(run), column.items(run), column.above(run))
    passing = arriving.count(strand => not is_at(stop, strand.edge.to))
    if passing > 1 { allowance.spend(passing - 1) }

    leaving.clear()
    leaving.extend(arriving)
    while corners.last() is some(corner) and is_at(stop, corner.node) {
      add_edge(edit leaving, corner.node, corner.after, 1)
      add_edge(edit leaving, corner.node, corner.before, -1)
      corners.pop()
    }

    fan_out(edit leaving, stop, below?.winding else 0)
    overlay.connect(stop, coarseness, arriving, edit leaving, below?.side)

    // Two strands are next to each other at some time before they cross.
    foresee(edit crossings, below, leaving.first() else above)
    foresee(edit crossings, leaving.last(), above)
    column.replace(run, leaving)
  }

  overlay
}

pub fn overlay_of_merged(contours: [List<Node>]) -> Overlay {
  var no_crossings = Allowance { crossings: 0 }
  overlay_of(contours, 1, edit no_crossings) catch _ { panic("merged contours never cross") }
}

// The corner that comes first is at the end of the list.
fn corners_of(contours: [List<Node>]) -> List<Corner> {
  var corners = List<Corner>()
  corners.reserve_exact(contours.sum(contour => contour.size))
  for contour in contours {
    for index, node in contour {
      before = contour[(index + contour.size - 1) % contour.size]
      corners.push(Corner { before, node, after: contour[(index + 1) % contour.size] })
    }
  }

  corners.sort_with((one, other) => comes_before(other.node, one.node))
  corners
}

pub fn comes_before(one: Node, other: Node) -> Bool { (one.x, one.y) < (other.x, other.y) }

fn is_at(position: Position, node: Node) -> Bool { position.is_node() and position.node == node }
fn is_sooner(one: Position, other: Position) -> Bool { one.compare(other) < 0 }

// Returns the first corner or crossing, and removes all the crossings that are there.
fn next_stop(corners: [Corner], edit crossings: Heap<Position>) -> Position? {
  corner = corners.last().map(last => Position { node: last.node })
  crossing: Position = crossings.peek() else return corner
  if corner is some(position) and is_sooner(position, crossing) { return corner }
  while crossings.peek() is some(first) and first.compare(crossing) == 0 {
    crossings.pop(is_sooner)
  }

  crossing
}

// An edge adds its weight to its line at its left end, and takes it back at its right end. Either
// way, that's 1 at the node that it leaves, and -1 at the node that it reaches.
fn add_edge(edit strands: List<Strand>, here: Node, there: Node, weight: Int) {
  if here == there { return }
  edge = Edge { from: here, to: there }
  strands.push(Strand {
    edge: if comes_before(here, there) { edge } else { reversed(edge) },
    weight,
  })
}

fn reversed(edge: Edge) -> Edge { Edge { from: edge.to, to: edge.from } }

// This is positive if the other strand rises more steeply, and 0 if they're parallel.
fn Strand.turn_to(self, other: Strand) -> i128 {
  (one, two) = (@edge, other.edge)
  i128(one.to.x - one.from.x) * (two.to.y - two.from.y)
    - i128(one.to.y - one.from.y) * (two.to.x - two.from.x)
}

// Puts the strands that leave a stop in order, with one for each line. One whose edges cancel out
// is kept too, since it knows how far the longer of them goes on.
fn fan_out(edit strands: List<Strand>, stop: Position, winding_below: Int) {
  strands.sort_with((one, other) => one.turn_to(other) > 0)
  var count = 0
  for index in 0..strands.size {
    strand = strands[index]
    if count > 0 and strands[count - 1].turn_to(strand) == 0 {
      edit merged = strands[count - 1]
      merged.weight += strand.weight
      if comes_before(merged.edge.to, strand.edge.to) { merged.edge = strand.edge }
    } else {
      strands[count] = Strand { edge: strand.edge, weight: strand.weight }
      count += 1
    }
  }

  strands.truncate(count)
  strands.retain(strand => not is_at(stop, strand.edge.to))
  var winding = winding_below
  for edit strand in strands {
    winding += strand.weight
    strand.winding = winding
  }
}

fn foresee(edit crossings: Heap<Position>, lower: Strand?, upper: Strand?) {
  if lower is some(low) and upper is some(high) and low.turn_to(high) < 0 {
    if crossing_of(low.edge, high.edge) is some(crossing) { crossings.push(crossing, is_sooner) }
  }
}

fn Strand.has_ink_above(self) -> Bool { @winding > 0 }
fn Strand.is_border(self) -> Bool { @has_ink_above() != (@winding - @weight > 0) }

// Ends the sides that arrive at a stop, starts those that leave it, and joins them up.
fn Overlay.connect(
  edit self,
  stop: Position,
  coarseness: Int,
  arriving: [Strand],
  edit leaving: [Strand],
  side_below: Int?,
) {
  passing_side = side_running_straight(arriving, leaving)

  // These go counterclockwise around the stop, each with whether it starts there.
  var spokes = List<(Int, Bool)>(), below = side_below
  for edit strand in leaving {
    if not strand.is_border() {
      strand.side = below
    } else if passing_side is not none {
      strand.side = passing_side
    } else {
      (index, is_rightward) = (@sides.size, strand.has_ink_above())
      line = if is_rightward { strand.edge } else { reversed(strand.edge) }
      @sides.push(Side { line, start: line.from, next: index, below })
      spokes.push((index, is_rightward))
      strand.side = index
    }

    below = strand.side
  }

  if passing_side is not none { return }
  for _, strand in reverse arriving {
    if strand.is_border() and strand.side is some(index) {
      spokes.push((index, not strand.has_ink_above()))
    }
  }

  // Each wedge of ink lies between a side that starts here and the next spoke, which ends here.
  for at, (index, starts_here) in spokes {
    if not starts_here { continue }
    @sides[index].start = stop.rounded(coarseness)
    @sides[spokes[(at + 1) % spokes.size].0].next = index
    if coarseness > 1 or not stop.is_node() { @is_exact = false }
  }
}

// Returns the side that goes on past a stop, if it's the only one there and doesn't turn. Rounding
// would bend it if it had a corner at each edge that meets it from inside the ink.
fn side_running_straight(arriving: [Strand], leaving: [Strand]) -> Int? {
  (from, to) = (try only_border(arriving), try only_border(leaving))
  if from.turn_to(to) == 0 { from.side } else { none }
}

fn only_border(strands: [Strand]) -> Strand? {
  if strands.count(Strand.is_border) == 1 { strands.first_where(Strand.is_border) } else { none }
}

// Follows each side to the next until they close, and returns their indexes.
pub fn Overlay.cycles(self) -> List<List<Int>> {
  var is_used = List.filled(@sides.size, false), cycles = List<List<Int>>()
  for first in 0..@sides.size {
    var cycle = List<Int>(), index = first
    while not is_used[index] {
      is_used[index] = true
      cycle.push(index)
      index = @sides[index].next
    }

    if not cycle.is_empty() { cycles.push(cycle) }
  }

  cycles
}
