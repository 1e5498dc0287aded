// Takes a drawing through the stages of its border. Its strokes are traced, their seams are closed,
// and their ink is united. That border is rounded to the grid and then to any unit, its pinholes
// are filled, and what's left is sorted into shapes.

import ../geometry/grid { Grid, integer_grid }
import ./allowance { Allowance, TooManyCrossings }
import ./coarseness { Coarseness, same_grid }
import ./drawing { Stroke, has_ink, is_on_integers }
import ./layering { bridges_between, on_one_grid, tracings_of }
import ./overlay { Overlay }
import ./pieces { contours_of }
import ./pinholes { exact_once_filled, filled }
import ./shaping { Shape, has_whole_corners, shapes_of }
import ./snapping { coarsen, snap_keeping_overlaps }
import ./uniting { Layer, united }

// The drawing has to have passed `check_drawing`, and the grid is its coarsest.
pub fn border_of(
  strokes: [Stroke],
  tolerance: F64,
  grid: Grid,
  min_hole_area: F64,
  unit: F64?,
  edit allowance: Allowance,
) -> List<Shape> fails TooManyCrossings {
  claim if succeeds and unit is not none {
    every shape in result { has_whole_corners(shape) }
  }

  // Integers aren't rounded, so any gap between them is meant, and their border can be exact.
  are_integers = strokes.all(stroke => not has_ink(stroke) or is_on_integers(stroke))
  border = true_border(strokes, tolerance, grid, keeps_gaps: are_integers, edit allowance)

  // The border is rounded to the grid, unless filling its pinholes leaves nothing to round.
  exact = if are_integers { exact_once_filled(border, min_hole_area, grid.spacing) } else { none }
  var ink = exact else snap_keeping_overlaps(border, edit allowance)
  _ = take border  // The later stages need its memory.

  length = unit else return shapes_of(filled(ink, min_hole_area, grid.spacing), grid)

  // A unit may wipe out a pinhole's walls, so holes are judged before it rounds them, and after.
  coarseness = Coarseness.of_unit(length, grid) else return []
  if min_hole_area > 0.0 { ink = contours_of(filled(ink, min_hole_area, grid.spacing)) }
  ink = coarsen(ink, coarseness)
  shapes_of(filled(ink, min_hole_area, length), integer_grid)
}

// Returns the border of all the ink on the drawing's grid, before its crossings are rounded.
fn true_border(
  strokes: [Stroke],
  tolerance: F64,
  grid: Grid,
  keeps_gaps: Bool,
  edit allowance: Allowance,
) -> Overlay fails TooManyCrossings {
  tracings = tracings_of(strokes, tolerance, grid, edit allowance)
  bridges = if keeps_gaps { [] } else { bridges_between(tracings) }
  var layers = on_one_grid(tracings, edit allowance)
  for bridge in take bridges { layers.push(Layer { contours: [bridge] }) }
  united(layers, same_grid, allowance)
}
