// Finds the exact border of several layers of ink, without visiting every crossing that it hides.
//
// One pass over all the contours is quickest, unless they pile up, as they do where a pen rests or
// goes over its own path. Their crossings then grow with the square of their number. So that pass
// is given up, and the ink is merged a part at a time, which drops hidden edges before most of them
// can meet. Nothing is rounded on the way, so the border is the same either way.

import ../geometry/grid { Node }
import ./coarseness { Coarseness, same_grid }
import ./corners { Corners }
import ./overlay { Overlay, TooManyCrossings, overlay_of }
import ./slicing { Trail }

// Contours whose winding count is never negative. If they're a stroke's outline, it has its trail.
pub data Layer { contours: List<List<Node>>, trail: Trail? = none }

// `max_crossings` limits the crossings on the result, or on all the parts that are held at once.
pub fn united(layers: [Layer], coarseness: Coarseness, max_crossings: Int) -> Overlay
    fails TooManyCrossings {
  var corners = Corners()
  for layer in layers { corners.add_contours(layer.contours) }
  if overlay_of(corners, coarseness, max_crossings, 0) is some(border) { return border }

  // Neighbors are likeliest to hide each other's edges.
  order =
    List.filled_by(layers.size, index => index).sorted_by(index => layers[index].lowest_node())
  parts = borders_of(order, max_crossings, (index, room) => layers[index].border(room))
  joined(parts, coarseness, max_crossings)
}

fn Layer.lowest_node(self) -> (Int, Int) {
  @contours.flat_map(contour => contour.map(node => (node.x, node.y))).min() else (0, 0)
}

// Each slice has a copy of the nib, so it should have several times as many edges of its own.
const edges_per_nib_corner = 8

fn Layer.border(self, max_crossings: Int) -> Overlay fails TooManyCrossings {
  trail = @trail else return border_in_one_pass(@contours, max_crossings)
  slices = trail.slices(edges_per_nib_corner * trail.nib.corners.size)
  parts = borders_of(slices, max_crossings, (slice, room) => border_in_one_pass(slice, room))
  joined(parts, same_grid, max_crossings)
}

// This is for ink that can't be divided, so even its hidden crossings have to be limited.
fn border_in_one_pass(contours: [List<Node>], max_crossings: Int) -> Overlay
    fails TooManyCrossings {
  var corners = Corners()
  corners.add_contours(contours)
  overlay_of(corners, same_grid, max_crossings, max_crossings) else fail TooManyCrossings {}
}

// allow(may-not-terminate): each call is for fewer parts, down to two.
fn joined(take parts: List<Overlay>, coarseness: Coarseness, max_crossings: Int) -> Overlay
    fails TooManyCrossings {
  if parts.size == 1 and coarseness == same_grid { return parts.remove(0) }
  var corners = Corners()
  for part in parts { part.add_to(edit corners) }

  // Where two borders cross, that's on the border of both together.
  if parts.size <= 2 {
    return overlay_of(corners, coarseness, max_crossings, max_crossings)
      else fail TooManyCrossings {}
  }

  if overlay_of(corners, coarseness, max_crossings, 0) is some(border) { return border }

  // Each group of parts gives up its room once it's been merged.
  group_size = parts.size.ceil_div(if parts.size > 4 { 4 } else { 2 })
  var groups = List<Overlay>()
  while not parts.is_empty() {
    group = parts.split_off(max(parts.size - group_size, 0))
    room = max_crossings - crossings_of(parts) - crossings_of(groups)
    groups.insert(0, joined(group, same_grid, room))
  }

  joined(groups, coarseness, max_crossings)
}

fn crossings_of(borders: [Overlay]) -> Int { borders.sum(border => border.crossings) }

// `border_of` is told how many crossings the earlier borders have left room for.
fn borders_of<Item>(
  items: [Item],
  max_crossings: Int,
  border_of: fn(Item, Int) -> Overlay fails TooManyCrossings,
) -> List<Overlay> fails TooManyCrossings {
  var room = max_crossings
  items.map(item => {
    border = border_of(item, room)
    room -= border.crossings
    border
  })
}
