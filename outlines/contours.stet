// Joins loose edges into closed contours, without changing the winding count anywhere.

import ../geometry/grid { Edge, Node, signed_area }
import ../proofs/winding {
  Spot, crossing, path_crossings, total_winding, triangle_follows_its_area, winding,
}

pub spec fn edge_crossings(edges: [Edge], spot: Spot) -> Int {
  edges.sum(edge => crossing(edge.from, edge.to, spot))
}

spec fn unused_crossings(unused: [Edge?], spot: Spot) -> Int {
  unused.sum(slot => if slot is some(edge) { crossing(edge.from, edge.to, spot) } else { 0 })
}

// This is 1 if an edge leaves the node, -1 if it arrives there, and 0 if it does both or neither.
pub spec fn outflow(from: Node, to: Node, node: Node) -> Int {
  (if from == node { 1 } else { 0 }) - (if to == node { 1 } else { 0 })
}

pub spec fn edge_outflow(edges: [Edge], node: Node) -> Int {
  edges.sum(edge => outflow(edge.from, edge.to, node))
}

// As many edges leave each node as arrive at it.
spec fn is_balanced(edges: [Edge]) -> Bool {
  every node: Node { edge_outflow(edges, node) == 0 }
}

// Each edge is followed by one that starts where it ends, and no two are followed by the same one.
spec fn links_up(edges: [Edge], successors: [Int]) -> Bool {
  successors.size == edges.size
    and is_shuffle(successors)
    and every index in 0..edges.size { edges[successors[index]].from == edges[index].to }
}

// The list has each of its own indexes once.
spec fn is_shuffle(indexes: [Int]) -> Bool {
  (every index in indexes { 0 <= index < indexes.size }) and every later in 0..indexes.size {
    every earlier in 0..later { indexes[earlier] != indexes[later] }
  }
}

// Contours with no area are left out.
pub fn join_edges(edges: [Edge]) -> List<List<Node>> {
  proved require is_balanced(edges)

  claim every spot: Spot { total_winding(result, spot) == edge_crossings(edges, spot) }

  successors = successors_of(edges)
  var unused = edges.map(edge => some(edge)), contours = List<List<Node>>()
  for first in 0..edges.size {
    invariant unused.size == edges.size and every index in 0..first { unused[index] is none }
    invariant has_whole_cycles(unused, edges, successors)
    invariant every spot: Spot {
      total_winding(contours, spot) + unused_crossings(unused, spot) == edge_crossings(edges, spot)
    }

    if unused[first] is none { continue }
    contour = straightened(take_cycle(edit unused, edges, successors, first))
    if contour.size >= 3 { contours.push(contour) }
  }

  contours
}

// Gives each edge the index of the one that follows it. Where several meet at a node, any pairing
// fills alike. The sorts are stable, so each visit to a node leaves it as that visit did.
fn successors_of(edges: [Edge]) -> List<Int> {
  proved require is_balanced(edges)

  claim links_up(edges, result)

  arriving = indexes_by(edges.map(edge => edge.to))
  leaving = indexes_by(edges.map(edge => edge.from))
  proof ends_match_starts(edges)
  proof sorted_alike(edges.map(edge => edge.to), arriving, edges.map(edge => edge.from), leaving)
  var successors = List.filled(edges.size, 0)
  for rank, index in arriving {
    invariant every done in 0..rank { successors[arriving[done]] == leaving[done] }

    successors[index] = leaving[rank]
  }

  successors
}

fn indexes_by(nodes: [Node]) -> List<Int> {
  claim sorts(result, nodes) and is_shuffle(result)
  claim every index in 0..nodes.size { result.has(index) }

  var indexes = List.filled_by(nodes.size, index => index)
  prove indexes == range_list(0, nodes.size)
  indexes.sort_by_int(index => nodes[index].y)
  indexes.sort_by_int(index => nodes[index].x)
  indexes
}

// Follows edges from the one at `first` until they come back to it, and uses them up.
fn take_cycle(edit unused: [Edge?], edges: [Edge], successors: [Int], first: Int) -> List<Node> {
  proved require links_up(edges, successors) and has_whole_cycles(unused, edges, successors)
  proved require 0 <= first < edges.size and unused[first] is not none

  claim unused[first] is none and has_whole_cycles(unused, edges, successors)
  claim every index in 0..unused.size {
    if (old unused)[index] is none { unused[index] is none }
  }

  claim every spot: Spot {
    winding(result, spot) + unused_crossings(unused, spot) == unused_crossings(old unused, spot)
  }

  unused[first] = none
  var cycle: List<Node> = [edges[first].from], last = first
  while unused[successors[last]].take() is some(edge) {
    invariant 0 <= last < edges.size and unused[last] is none and unused[first] is none
    invariant every index in 0..edges.size {
      unused[index] is none or unused[index] == edges[index]
    }

    invariant (unused[successors[last]] is none) == (successors[last] == first)
    invariant every index in 0..edges.size {
      if index != last {
        (unused[index] is none)
          == (unused[successors[index]] is none and successors[index] != first)
      }
    }

    invariant every spot: Spot {
      path_crossings(cycle, spot)
          + crossing(cycle[cycle.size - 1], edges[last].to, spot)
          + unused_crossings(unused, spot)
        == unused_crossings(old unused, spot)
    }

    decreases unused.count(slot => slot is not none)

    cycle.push(edge.from)
    last = successors[last]
  }

  // The contour closes.
  prove edges[last].to == cycle[0]
  cycle
}

// Removes each node that's on one line with its neighbors.
fn straightened(cycle: [Node]) -> List<Node> {
  claim every spot: Spot { winding(result, spot) == winding(cycle, spot) }

  var kept = List<Node>()
  for index, node in cycle {
    invariant (kept.size == 0) == (index == 0)
    invariant if index > 0 {
      kept[0] == cycle[0] and kept[kept.size - 1] == cycle[index - 1]
    }

    invariant every spot: Spot {
      path_crossings(kept, spot) == path_crossings(cycle[..index], spot)
    }

    extend_straight(edit kept, node)
  }

  // That leaves the two nodes where the cycle closes.
  while kept.size >= 3 {
    last = kept.size - 1
    proof triangle_follows_its_area(kept[last], kept[0], kept[1])
    proof triangle_follows_its_area(kept[last - 1], kept[last], kept[0])
    if signed_area(kept[last], kept[0], kept[1]) == 0 {
      proof first_node_moved(kept, kept[last])
      kept[0] = kept[last]
    } else if signed_area(kept[last - 1], kept[last], kept[0]) != 0 {
      break
    }

    kept.truncate(last)
  }

  kept
}

// Adds a node to a path, in place of any that it's in line with.
fn extend_straight(edit path: List<Node>, node: Node) {
  claim path.size > 0 and path[path.size - 1] == node and path[0] == (old path + [node])[0]
  claim every spot: Spot {
    path_crossings(path, spot) == path_crossings(old path + [node], spot)
  }

  while path is [.., a, b] and signed_area(a, b, node) == 0 {
    proof triangle_follows_its_area(a, b, node)
    _ = path.pop()
  }

  path.push(node)
}

proof fn first_node_moved(path: [Node], node: Node) {
  require path.size >= 2

  claim every spot: Spot {
    path_crossings(path.with_item_at(0, node), spot)
      == path_crossings(path, spot)
        - crossing(path[0], path[1], spot)
        + crossing(node, path[1], spot)
  }

  if path.size > 2 { first_node_moved(path[..path.size - 1], node) }
}

// Each cycle of edges is either untouched or used up.
spec fn has_whole_cycles(unused: [Edge?], edges: [Edge], successors: [Int]) -> Bool {
  unused.size == edges.size == successors.size and every index in 0..edges.size {
    (unused[index] is none or unused[index] == edges[index])
      and 0 <= successors[index] < edges.size
      and (unused[index] is none) == (unused[successors[index]] is none)
  }
}

spec fn is_before(a: Node, b: Node) -> Bool { a.x < b.x or (a.x == b.x and a.y < b.y) }

spec fn node_at(nodes: [Node], index: Int) -> Node { nodes.get(index) else Node { x: 0, y: 0 } }

spec fn sorts(indexes: [Int], nodes: [Node]) -> Bool {
  indexes.size == nodes.size
    and is_permutation(indexes, range_list(0, nodes.size))
    and indexes.sorted((a, b) => is_before(node_at(nodes, a), node_at(nodes, b)))
}

proof fn ends_match_starts(edges: [Edge]) {
  require is_balanced(edges)

  claim is_permutation(edges.map(edge => edge.to), edges.map(edge => edge.from))

  prove every node: Node {
    edges.map(edge => edge.from).count_of(node) == edges.map(edge => edge.to).count_of(node)
  } by {
    outflow_counts(edges, node)
  }
}

proof fn outflow_counts(edges: [Edge], node: Node) {
  claim edge_outflow(edges, node)
    == edges.map(edge => edge.from).count_of(node) - edges.map(edge => edge.to).count_of(node)
}

proof fn sorted_alike(a: [Node], a_order: [Int], b: [Node], b_order: [Int]) {
  require is_permutation(a, b), sorts(a_order, a), sorts(b_order, b)

  claim every rank in 0..a.size { node_at(a, a_order[rank]) == node_at(b, b_order[rank]) }

  sorted_a = a_order.map(index => node_at(a, index))
  sorted_b = b_order.map(index => node_at(b, index))

  // The two sorted lists have the same nodes, and there's only one order to put those in.
  sorting_permutes(a, a_order)
  sorting_permutes(b, b_order)
  permutation_sorted(sorted_a, sorted_b, (p, q) => is_before(p, q))
}

proof fn sorting_permutes(nodes: [Node], order: [Int]) {
  require sorts(order, nodes)

  claim is_permutation(order.map(index => node_at(nodes, index)), nodes)

  permutation_map(order, range_list(0, nodes.size), index => node_at(nodes, index))
}
