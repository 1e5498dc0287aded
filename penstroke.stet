// Computes the outline swept by a convex pen tip that moves, turns and changes size.

pub module

import ./grid
import ./nib as nibs
import ./stroke

// A point has an x and a y. It's std's `Vec2<F64>`.
pub type Point = nibs.Point

// A position, with an angle in radians and a scale, as in `Pose { x: 1.0, y: 2.0, angle: 0.5 }`.
pub type Pose = nibs.Pose

// A convex pen tip. `Nib(corners)` makes one, and `nib.at(pose)` returns its corners in a pose.
pub type Nib = nibs.Nib

pub type NibError = nibs.NibError
pub type StrokeError = stroke.StrokeError

// Returns the outline of the mark that the nib leaves as it goes through the poses in order. Fill
// the contours together, wherever their winding count is nonzero.
//
// Between poses, the position, angle and scale change at steady rates. Angles aren't wrapped, so
// going from 0 to 2π is a full turn. Where the nib turns, the outline is within `tolerance` of the
// true mark, in the same units as the positions.
//
// Each turn is cut into steps, and a large enough angle needs more of them than memory can hold. So
// a stroke is refused if it needs more than `max_steps` between its poses. By default, that's two
// million divided by the number of the nib's corners.
pub fn outline(nib: Nib, poses: [Pose], tolerance: F64, max_steps: Int? = none) -> List<List<Point>>
    fails StrokeError {
  require (max_steps else 0) >= 0

  claim never panics except [grid.off_the_grid]
  claim terminates

  stroke.outline(nib, poses, tolerance, max_steps else stroke.default_max_steps(nib))
}
