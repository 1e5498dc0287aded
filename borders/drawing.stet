// The strokes of a drawing, and the grid that their border is put on.

import ../geometry/grid { Grid }
import ../outlines/nib { Nib, Pose }
import ../outlines/stroke { grid_for }

pub data Stroke { nib: Nib, poses: List<Pose> }

// Whether it's a fixed integer nib on integer positions.
pub fn is_on_integers(stroke: Stroke) -> Bool {
  first = stroke.poses.first() else return true
  stroke.nib.at(Pose { ..first, x: 0.0, y: 0.0 }).all(corner => corner.map(F64.round) == corner)
    and stroke.poses.all(pose => pose == Pose { ..first, x: pose.x.round(), y: pose.y.round() })
}

pub fn has_ink(stroke: Stroke) -> Bool { stroke.poses.any(pose => pose.scale != 0.0) }
pub fn grid_of(stroke: Stroke) -> Grid { grid_for(stroke.nib, stroke.poses) }

// This is none if no stroke has any ink.
pub fn coarsest_grid(strokes: [Stroke]) -> Grid? {
  claim if result is some(grid) {
    any stroke in strokes { has_ink(stroke) and identical(grid, grid_of(stroke)) }
  }

  var coarsest: Grid? = none
  for stroke in strokes {
    if not has_ink(stroke) { continue }
    grid = grid_of(stroke)
    if grid.spacing > (coarsest?.spacing else 0.0) { coarsest = grid }
  }

  coarsest
}
