import random
import ../tests/helpers { nodes }

fn edges_around(cycle: [Node]) -> List<Edge> {
  List.filled_by(cycle.size, at => Edge { from: cycle[at], to: cycle[(at + 1) % cycle.size] })
}

test "separate cycles become separate contours" {
  near = nodes([(0, 0), (1, 0), (0, 1)])
  far = nodes([(5, 5), (6, 5), (5, 6)])
  expect join_edges(edges_around(near) + edges_around(far)) == [near, far]
}

test "nodes along a side and spikes are removed, wherever the cycle starts" {
  cycle = nodes([(0, 0), (1, 0), (2, 0), (4, 0), (7, -3), (4, 0), (0, 4), (0, 2)])
  start = each(0..8)
  contours = join_edges(edges_around(cycle[start..] + cycle[..start]))
  expect contours.size == 1 and contours[0].size == 3
  expect nodes([(0, 0), (4, 0), (0, 4)]).all(corner => contours[0].has(corner))
}

expect join_edges([]).is_empty()
expect join_edges(edges_around(nodes([(0, 0), (3, 3), (1, 1)]))).is_empty()

type Small = Int where 0 <= it <= 3

fn area_of(edges: [Edge]) -> i128 {
  edges.sum(edge => signed_area(Node { x: 0, y: 0 }, edge.from, edge.to))
}

test "a shuffled tangle keeps its area" (pairs: List<(Small, Small)>, seed: u64) {
  var edges = edges_around(pairs.map(((x, y)) => Node { x, y })), rng = random.new(seed)
  rng.shuffle(edit edges)
  expect area_of(join_edges(edges).flat_map(edges_around)) == area_of(edges)
}
