// Slow, plain versions of the spec's rules. They share no code with the package.

pub type Pair = (Int, Int)

// Whether a convex polygon that's dragged from (0, 0) to `move` ever has the spot strictly inside.
// The polygon runs counterclockwise. The spot is missed exactly if some line parts them, and one
// that's parallel to a side or to the move will do.
pub fn drag_covers(polygon: [Pair], move: Pair, spot: Pair) -> Bool {
  both_ends = polygon + polygon.map(((x, y)) => (x + move.0, y + move.1))
  var directions = List.filled_by(polygon.size, index => {
    next = polygon[(index + 1) % polygon.size]
    (next.0 - polygon[index].0, next.1 - polygon[index].1)
  })

  if move != (0, 0) { directions.push(move) }
  directions.all(((dx, dy)) => {
    sides = both_ends.map(((x, y)) => dx * (y - spot.1) - dy * (x - spot.0))
    sides.any(side => side < 0) and sides.any(side => side > 0)
  })
}
