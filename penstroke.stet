// Computes the outline swept by a convex pen tip that moves, turns and changes size.

pub module

import ./nib as nibs
import ./stroke

pub type Point = nibs.Point
pub type Pose = nibs.Pose
pub type Nib = nibs.Nib
pub type NibError = nibs.NibError
pub type StrokeError = stroke.StrokeError

// Returns the outline of the mark that the nib leaves as it goes through the poses in order. Fill
// the contours together, wherever their winding count is nonzero.
pub fn outline(nib: Nib, poses: [Pose]) -> List<List<Point>> fails StrokeError {
  stroke.outline(nib, poses)
}
