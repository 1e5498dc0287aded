// Joins loose edges into closed contours, without changing the winding count anywhere.

import ./grid { Node, signed_area }
import ./winding {
  Spot, crossing, path_crossings, total_winding, triangle_follows_its_area, winding,
}

pub data Edge { from: Node, to: Node }

pub spec fn edge_crossings(edges: [Edge], spot: Spot) -> Int {
  edges.sum(edge => crossing(edge.from, edge.to, spot))
}

spec fn unused_crossings(unused: [Edge?], spot: Spot) -> Int {
  unused.sum(slot => if slot is some(edge) { crossing(edge.from, edge.to, spot) } else { 0 })
}

// As many edges have to leave each node as arrive at it. Contours with no area are left out.
pub fn join_edges(edges: [Edge]) -> List<List<Node>> {
  claim every spot: Spot { total_winding(result, spot) == edge_crossings(edges, spot) }

  successors = successors_of(edges)
  var unused = edges.map(edge => some(edge)), contours = List<List<Node>>()
  for first in 0..edges.size {
    invariant unused.size == edges.size and every index in 0..first { unused[index] is none }
    invariant every spot: Spot {
      total_winding(contours, spot) + unused_crossings(unused, spot) == edge_crossings(edges, spot)
    }

    if unused[first] is none { continue }
    contour = straightened(take_cycle(edit unused, successors, first))
    if contour.size >= 3 { contours.push(contour) }
  }

  contours
}

// Gives each edge the index of the one that follows it. Where several meet at a node, any pairing
// fills alike. The sorts are stable, so each visit to a node leaves it as that visit did.
fn successors_of(edges: [Edge]) -> List<Int> {
  arriving = indexes_by(edges.map(edge => edge.to))
  leaving = indexes_by(edges.map(edge => edge.from))
  var successors = List.filled(edges.size, 0)
  for rank, index in arriving { successors[index] = leaving[rank] }
  successors
}

fn indexes_by(nodes: [Node]) -> List<Int> {
  var indexes = List.filled_by(nodes.size, index => index)
  indexes.sort_by_int(index => nodes[index].y)
  indexes.sort_by_int(index => nodes[index].x)
  indexes
}

// Follows edges from the one at `first` until they come back to it, and uses them up.
fn take_cycle(edit unused: [Edge?], successors: [Int], first: Int) -> List<Node> {
  claim unused[first] is none
  claim every index in 0..unused.size {
    if (old unused)[index] is none { unused[index] is none }
  }

  claim every spot: Spot {
    winding(result, spot) + unused_crossings(unused, spot) == unused_crossings(old unused, spot)
  }

  opening = unused[first].take() else panic("a cycle begins with an unused edge")
  var cycle: List<Node> = [opening.from]
  var end = opening.to, index = successors[first]
  while unused[index].take() is some(edge) {
    invariant every spot: Spot {
      path_crossings(cycle, spot)
          + crossing(cycle[cycle.size - 1], end, spot)
          + unused_crossings(unused, spot)
        == unused_crossings(old unused, spot)
    }

    if edge.from != end { panic("an edge begins where the one before it ends") }
    cycle.push(end)
    end = edge.to
    index = successors[index]
  }

  if end != opening.from { panic("every contour closes") }
  cycle
}

// Removes each node that's on one line with its neighbors.
fn straightened(cycle: [Node]) -> List<Node> {
  claim every spot: Spot { winding(result, spot) == winding(cycle, spot) }

  var kept = List<Node>()
  for index, node in cycle {
    invariant (kept.size == 0) == (index == 0)
    invariant if index > 0 {
      kept[0] == cycle[0] and kept[kept.size - 1] == cycle[index - 1]
    }

    invariant every spot: Spot {
      path_crossings(kept, spot) == path_crossings(cycle[..index], spot)
    }

    extend_straight(edit kept, node)
  }

  // That leaves the two nodes where the cycle closes.
  while kept.size >= 3 {
    last = kept.size - 1
    proof triangle_follows_its_area(kept[last], kept[0], kept[1])
    proof triangle_follows_its_area(kept[last - 1], kept[last], kept[0])
    if signed_area(kept[last], kept[0], kept[1]) == 0 {
      proof first_node_moved(kept, kept[last])
      kept[0] = kept[last]
    } else if signed_area(kept[last - 1], kept[last], kept[0]) != 0 {
      break
    }

    kept.truncate(last)
  }

  kept
}

// Adds a node to a path, in place of any that it's in line with.
fn extend_straight(edit path: List<Node>, node: Node) {
  claim path.size > 0 and path[path.size - 1] == node and path[0] == (old path + [node])[0]
  claim every spot: Spot {
    path_crossings(path, spot) == path_crossings(old path + [node], spot)
  }

  while path is [.., a, b] and signed_area(a, b, node) == 0 {
    proof triangle_follows_its_area(a, b, node)
    _ = path.pop()
  }

  path.push(node)
}

proof fn first_node_moved(path: [Node], node: Node) {
  require path.size >= 2

  claim every spot: Spot {
    path_crossings(path.with_item_at(0, node), spot)
      == path_crossings(path, spot)
        - crossing(path[0], path[1], spot)
        + crossing(node, path[1], spot)
  }

  if path.size > 2 { first_node_moved(path[..path.size - 1], node) }
}
