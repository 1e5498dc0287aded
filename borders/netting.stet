// Adds up paths, so that edges which run opposite ways between two nodes cancel out. It takes
// memory for each pair of nodes, however many paths go between them.

import ../geometry/grid { Edge, Node, comes_before }

// Each edge is kept from its earlier end, with how many more times it was taken that way than back.
pub type Netting { counts: Map<Edge, Int> }

pub fn Netting.new() -> Netting { Netting { counts: Map() } }

pub fn Netting.add_path(edit self, start: Node, bends: [Node], end: Node) {
  var from = start
  for to in bends {
    @add_edge(from, to)
    from = to
  }

  @add_edge(from, end)
}

pub fn Netting.add_edge(edit self, from: Node, to: Node) {
  if comes_before(from, to) { @counts.get_or_insert(Edge { from, to }, 0) += 1 }
  if comes_before(to, from) { @counts.get_or_insert(Edge { from: to, to: from }, 0) -= 1 }
}

// Joins up the edges that are left. Together, the paths have to close. `join_edges` won't do, since
// it drops nodes where a contour runs straight on, and two that only met there would then cross.
pub fn Netting.contours(self) -> List<List<Node>> {
  var exits = Map<Node, List<Node>>(), contours = List<List<Node>>()
  for edge, count in @counts {
    (from, to) = if count > 0 { (edge.from, edge.to) } else { (edge.to, edge.from) }
    if count != 0 { exits.get_or_insert(from, []).grow_by(count.abs(), to) }
  }

  for first in exits.keys() {
    var contour = List<Node>(), node = first
    while edit exits.get(node) is some(ends) and ends.pop() is some(next) {
      contour.push(node)
      node = next
    }

    if node != first { panic("the paths close") }
    if not contour.is_empty() { contours.push(contour) }
  }

  contours
}
