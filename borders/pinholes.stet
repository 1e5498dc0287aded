// Fills each hole that encloses less than `min_hole_area`, along with any shapes inside it. That
// area is in the drawing's own measure, and so is `spacing`, the length between the ink's nodes.

import ./areas { encloses_less, in_fine_half_cells, in_half_cells, truly_encloses_less }
import ./merged { Merged }
import ./overlay { Overlay }
import ./pieces { Piece, contours_of, pieces_of }

pub fn filled(ink: Merged, min_hole_area: F64, spacing: F64) -> List<Piece> {
  least = in_half_cells(min_hole_area, spacing)
  pieces_of(ink.overlay(), (hole, _) => encloses_less(hole, least))
}

data InexactHole {}

// Returns a border's true contours, if only its pinholes have corners that are off the grid.
// Rounding the pinholes first would bend any side that passes near a corner, even far from them.
pub fn exact_once_filled(border: Overlay, min_hole_area: F64, spacing: F64) -> Merged? {
  if min_hole_area == 0.0 or border.is_exact() { return none }
  least = in_half_cells(min_hole_area, spacing)
  fine_least = in_fine_half_cells(min_hole_area, spacing)
  pieces = pieces_of(border, (hole, ring) => {
    if encloses_less(hole, least) { return true }
    if ring.is_exact { return false }

    // Rounding may have enlarged it. If not, it stays, so there's no need to look any further.
    corners = ring.sides.map(side => border.true_end(border.sides[side]))
    if not truly_encloses_less(corners, fine_least) { fail InexactHole {} }
    true
  }) catch InexactHole(_) {
    return none
  }

  if pieces.all(piece => piece.is_exact) { contours_of(pieces) } else { none }
}
