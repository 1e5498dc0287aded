// Gives a border in whole numbers of a caller's unit.

import ../geometry/grid { Grid, integer_grid }
import ./coarseness { Coarseness }
import ./merged { Merged }
import ./shaping { Shape, filled, has_whole_corners, shapes_of }
import ./snapping { snap_canceling_overlaps }

// Pinholes are filled before they're rounded, since that
// may wipe out their walls, and the holes that are left are judged again afterward.
pub fn shapes_in_units(take ink: Merged, grid: Grid, min_hole_area: F64, unit: F64) -> List<Shape> {
  require unit >= grid.spacing

  claim every shape in result { has_whole_corners(shape) }

  coarseness = Coarseness.of_unit(unit, grid) else return []
  rounded =
    snap_canceling_overlaps(filled(ink, grid, min_hole_area).overlay().coarsened(coarseness))
  shapes_of(rounded, integer_grid, min_hole_area, unit)
}
