// Finds the exact border of several layers of ink, without visiting every crossing that it hides.
//
// One pass over all the contours is quickest, unless they pile up, as they do where a pen rests or
// goes over its own path. Their crossings then grow with the square of their number. So that pass
// is given up, and the ink is merged a part at a time, which drops hidden edges before most of them
// can meet. Nothing is rounded on the way, so the border is the same either way.

import ../geometry/grid { Node }
import ./allowance { Allowance, TooManyCrossings }
import ./coarseness { Coarseness, same_grid }
import ./corners { Corners }
import ./overlay { Overlay, overlay_of, overlay_unless_piled }
import ./slicing { Trail }

// Contours whose winding count is never negative. If they're a stroke's outline, it has its trail.
pub data Layer { contours: List<List<Node>>, trail: Trail? = none }

// The allowance limits the crossings on the result, or on all the parts that are held at once.
pub fn united(layers: [Layer], coarseness: Coarseness, allowance: Allowance) -> Overlay
    fails TooManyCrossings {
  var corners = Corners()
  for layer in layers { corners.add_contours(layer.contours) }
  if overlay_unless_piled(corners, coarseness, allowance) is some(border) { return border }

  // Neighbors are likeliest to hide each other's edges.
  order =
    List.filled_by(layers.size, index => index).sorted_by(index => layers[index].lowest_node())
  parts = borders_of(order, allowance, (index, left) => layers[index].border(left))
  joined(parts, coarseness, allowance)
}

fn Layer.lowest_node(self) -> (Int, Int) {
  @contours.flat_map(contour => contour.map(node => (node.x, node.y))).min() else (0, 0)
}

// Each slice has a copy of the nib, so it should have several times as many edges of its own.
const edges_per_nib_corner = 8

fn Layer.border(self, allowance: Allowance) -> Overlay fails TooManyCrossings {
  trail = @trail else return overlay_of(Corners.of(@contours), same_grid, allowance)
  slices = trail.slices(edges_per_nib_corner * trail.nib.corners.size)
  parts =
    borders_of(slices, allowance, (slice, left) => overlay_of(Corners.of(slice), same_grid, left))
  joined(parts, same_grid, allowance)
}

// allow(may-not-terminate): each call is for fewer parts, down to two.
fn joined(take parts: List<Overlay>, coarseness: Coarseness, allowance: Allowance) -> Overlay
    fails TooManyCrossings {
  if parts.size == 1 and coarseness == same_grid { return parts.remove(0) }
  var corners = Corners()
  for part in parts { part.add_to(edit corners) }

  // Where two borders cross, that's on the border of both together.
  if parts.size <= 2 { return overlay_of(corners, coarseness, allowance) }
  if overlay_unless_piled(corners, coarseness, allowance) is some(border) { return border }

  // A group's own crossings stop counting once it's been merged.
  group_size = parts.size.ceil_div(if parts.size > 4 { 4 } else { 2 })
  var groups = List<Overlay>()
  while not parts.is_empty() {
    group = parts.split_off(max(parts.size - group_size, 0))
    left = allowance.less(crossings_of(parts) + crossings_of(groups))
    groups.insert(0, joined(group, same_grid, left))
  }

  joined(groups, coarseness, allowance)
}

fn crossings_of(borders: [Overlay]) -> Int { borders.sum(border => border.crossings) }

// `border_of` is given the allowance that the earlier borders have left.
fn borders_of<Item>(
  items: [Item],
  allowance: Allowance,
  border_of: fn(Item, Allowance) -> Overlay fails TooManyCrossings,
) -> List<Overlay> fails TooManyCrossings {
  var left = allowance
  items.map(item => {
    border = border_of(item, left)
    left.spend(border.crossings)
    border
  })
}
