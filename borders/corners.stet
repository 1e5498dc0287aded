// The corners of some contours and borders, to be taken from left to right.

import ../geometry/grid { Edge, Node, comes_before }
import ./position { Position, is_sooner }

data Corner { before: Node, node: Node, after: Node }

// A corner of a border, where two edges crossed. It takes far more memory than one on a node.
data Joint { position: Position, arriving: Edge, leaving: Edge }

// Once they're sorted, the corner that comes first is at the end of its list.
pub type Corners { plain: List<Corner>, joints: List<Joint> }

pub fn Corners.new() -> Corners { Corners { plain: [], joints: [] } }

pub fn Corners.of(contours: [List<Node>]) -> Corners {
  var corners = Corners()
  corners.add_contours(contours)
  corners
}

pub fn Corners.add_contours(edit self, contours: [List<Node>]) {
  for contour in contours {
    for index, node in contour {
      before = contour[(index + contour.size - 1) % contour.size]
      @add(before, node, contour[(index + 1) % contour.size])
    }
  }
}

// `before` and `after` may be the next corners, or lie beyond them.
pub fn Corners.add(edit self, before: Node, node: Node, after: Node) {
  @plain.push(Corner { before, node, after })
}

pub fn Corners.add_joint(edit self, arriving: Edge, position: Position, leaving: Edge) {
  @joints.push(Joint { position, arriving, leaving })
}

pub fn Corners.count(self) -> Int { @plain.size + @joints.size }

pub fn Corners.sort(edit self) {
  @plain.sort_with((one, other) => comes_before(other.node, one.node))
  @joints.sort_with((one, other) => is_sooner(other.position, one.position))
}

pub fn Corners.first(self) -> Position? {
  corner = @plain.last().map(last => Position { node: last.node })
  joint = @joints.last() else return corner
  if corner is some(position) and is_sooner(position, joint.position) { return corner }
  joint.position
}

// Removes the first corners if they're at a stop, and returns whether one was a joint. `visit` gets
// each of their edges, pointing away from the stop, with 1 if it leaves and -1 if it arrives.
pub fn Corners.take_at(edit self, stop: Position, visit: fn(Edge, Int)) -> Bool {
  while @plain.last() is some(corner) and stop.is_at(corner.node) {
    visit(Edge { from: corner.node, to: corner.after }, 1)
    visit(Edge { from: corner.node, to: corner.before }, -1)
    @plain.pop()
  }

  joint_count = @joints.size
  while @joints.last() is some(joint) and joint.position.compare(stop) == 0 {
    visit(joint.leaving, 1)
    visit(joint.arriving.reversed(), -1)
    @joints.pop()
  }

  @joints.size < joint_count
}
