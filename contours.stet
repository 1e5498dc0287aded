// Joins loose edges into closed contours, without changing the winding count anywhere.

import ./grid { Node, signed_area }

pub data Edge { from: Node, to: Node }

// As many edges have to leave each node as arrive at it. Contours with no area are left out.
pub fn join_edges(edges: [Edge]) -> List<List<Node>> {
  successors = successors_of(edges)
  var unused = edges.map(edge => some(edge)), contours = List<List<Node>>()
  for first in 0..edges.size {
    if unused[first] is none { continue }
    contour = straightened(take_cycle(edit unused, successors, first))
    if contour.size >= 3 { contours.push(contour) }
  }

  contours
}

// Gives each edge the index of the one that follows it. Where several meet at a node, any pairing
// fills alike. The sorts are stable, so each visit to a node leaves it as that visit did.
fn successors_of(edges: [Edge]) -> List<Int> {
  arriving = indexes_by(edges.map(edge => edge.to))
  leaving = indexes_by(edges.map(edge => edge.from))
  var successors = List.filled(edges.size, 0)
  for rank, index in arriving { successors[index] = leaving[rank] }
  successors
}

fn indexes_by(nodes: [Node]) -> List<Int> {
  var indexes = List.filled_by(nodes.size, index => index)
  indexes.sort_by_int(index => nodes[index].y)
  indexes.sort_by_int(index => nodes[index].x)
  indexes
}

// Follows edges from the one at `first` until they come back to it, and uses them up.
fn take_cycle(edit unused: [Edge?], successors: [Int], first: Int) -> List<Node> {
  opening = unused[first].take() else panic("a cycle begins with an unused edge")
  var cycle: List<Node> = [opening.from]
  var end = opening.to, index = successors[first]
  while unused[index].take() is some(edge) {
    if edge.from != end { panic("an edge begins where the one before it ends") }
    cycle.push(end)
    end = edge.to
    index = successors[index]
  }

  if end != opening.from { panic("every contour closes") }
  cycle
}

// Removes each node that's on one line with its neighbors.
fn straightened(cycle: [Node]) -> List<Node> {
  var kept = List<Node>()
  for node in cycle {
    while kept is [.., a, b] and signed_area(a, b, node) == 0 { _ = kept.pop() }
    kept.push(node)
  }

  // That leaves the two nodes where the cycle closes.
  while kept.size >= 3 {
    last = kept.size - 1
    if signed_area(kept[last], kept[0], kept[1]) == 0 {
      kept[0] = kept[last]
    } else if signed_area(kept[last - 1], kept[last], kept[0]) != 0 {
      break
    }

    kept.truncate(last)
  }

  kept
}
