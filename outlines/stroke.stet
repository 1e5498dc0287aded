// Checks a stroke, and chooses the grid that it's traced on.

import ../geometry/grid { Grid, Node, has_area, reach_limit }
import ./fillable { is_fillable }
import ./motion { added_steps, are_countable, placement_of, steps_between }
import ./nib { Nib, Pose }
import ./tracing { corners_at, outline_on_grid }

// The cases about a pose hold its index.
pub type StrokeError =
  | pose_not_finite(Int)
  | negative_scale(Int)
  | nib_too_thin(Int)
  | too_large
  | invalid_tolerance
  | tolerance_too_fine(F64)  // This holds the finest tolerance that the stroke allows.
  | too_many_steps

StrokeError is Shown {
  fn text(self) -> Text {
    match self {
      :pose_not_finite(index) => "pose {index} has a number that isn't finite"
      :negative_scale(index) => "pose {index} has a negative scale"
      :nib_too_thin(index) =>
        "at pose {index}, the nib is too thin for a stroke that reaches so far"
      :too_large => "the stroke reaches too far from the origin for floats to measure"
      :invalid_tolerance => "the tolerance has to be a finite number above zero"
      :tolerance_too_fine(finest) => "floats can't follow this stroke more closely than {finest}"
      :too_many_steps => "the nib's turns need more than max_steps steps at this tolerance"
    }
  }
}

// In grid spacings. It leaves rounding and a pivot's overshoot as a small part of the tolerance.
const finest_tolerance = 1024.0

// In grid spacings. Rounding moves a corner by a few, which can't spoil a nib that's this thick.
const safe_thickness = 1024.0

// In each step, every corner may add to the outline, so a nib with more corners gets fewer steps.
pub fn default_max_steps(nib: Nib) -> Int { 2_000_000 / nib.corners.size }

pub spec fn is_acceptable(nib: Nib, poses: [Pose], tolerance: F64, max_steps: Int) -> Bool {
  if not (tolerance > 0.0 and tolerance.is_finite()) { return false }
  if not every pose in poses { is_drawable(pose) } { return false }
  if poses.is_empty() { return true }

  (radius, grid) = (nib.radius(), grid_for(nib, poses))
  if not (radius.is_finite() and reach_of(poses, radius) < reach_limit) { return false }
  if is_still(poses) { return survives_rounding(nib, poses[0], grid) }

  (never_turns(poses) or not (tolerance < finest_tolerance * grid.spacing))
    and flattened_pose(nib, poses, tolerance, grid) is none
    and are_countable(poses, radius, tolerance)
    and added_steps(poses, radius, tolerance) <= max_steps
}

pub spec fn never_turns(poses: [Pose]) -> Bool {
  every pose in poses { pose.angle == poses[0].angle }
}

pub fn validate(nib: Nib, poses: [Pose], tolerance: F64, max_steps: Int) fails StrokeError {
  require max_steps >= 0

  claim succeeds == is_acceptable(nib, poses, tolerance, max_steps)
  claim if succeeds and not is_still(poses) {
    poses.size >= 2 and are_countable(poses, nib.radius(), tolerance)
  }

  if not (tolerance > 0.0 and tolerance.is_finite()) { fail :invalid_tolerance }
  check_poses(poses)
  first = poses.first() else return

  radius = nib.radius()
  if not (radius.is_finite() and reach_of(poses, radius) < reach_limit) { fail :too_large }

  grid = grid_for(nib, poses)
  if is_still(poses) {
    if not survives_rounding(nib, first, grid) { fail :nib_too_thin(0) }
    return
  }

  finest = finest_tolerance * grid.spacing
  if tolerance < finest and poses.any(pose => pose.angle != first.angle) {
    fail :tolerance_too_fine(finest)
  }

  if flattened_pose(nib, poses, tolerance, grid) is some(index) { fail :nib_too_thin(index) }
  check_steps(poses, radius, tolerance, max_steps)
}

pub fn is_still(poses: [Pose]) -> Bool { poses.all(pose => pose == poses[0]) }

// The outline of a moving stroke, before it leaves the grid. Only claims call this.
pub fn traced(nib: Nib, poses: [Pose], tolerance: F64) -> List<List<Node>>? {
  outline_on_grid(nib, poses, tolerance, grid_for(nib, poses))
}

pub spec fn is_drawable(pose: Pose) -> Bool {
  pose.x.is_finite()
    and pose.y.is_finite()
    and pose.angle.is_finite()
    and pose.scale.is_finite()
    and pose.scale >= 0.0
}

fn check_poses(poses: [Pose]) fails StrokeError {
  claim succeeds == every pose in poses { is_drawable(pose) }

  for index, pose in poses {
    if not [pose.x, pose.y, pose.angle, pose.scale].all(number => number.is_finite()) {
      fail :pose_not_finite(index)
    }

    if pose.scale < 0.0 { fail :negative_scale(index) }
  }
}

pub fn grid_for(nib: Nib, poses: [Pose]) -> Grid { Grid.covering(reach_of(poses, nib.radius())) }

pub fn reach_of(poses: [Pose], radius: F64) -> F64 {
  claim result >= 0.0 and every pose in poses { not (reach_at(pose, radius) > result) }
  claim identical(result, 0.0)
    or (result > 0.0 and any pose in poses { identical(result, reach_at(pose, radius)) })

  var reach = 0.0
  for pose in poses {
    if reach_at(pose, radius) > reach { reach = reach_at(pose, radius) }
  }

  reach
}

pub fn reach_at(pose: Pose, radius: F64) -> F64 {
  max(pose.x.abs(), pose.y.abs()) + pose.scale * radius
}

// Whether a still stroke may return `nib.at(pose)`. If that were flat it would leave no ink, and if
// it were inside out it would erase other strokes.
fn survives_rounding(nib: Nib, pose: Pose, grid: Grid) -> Bool {
  pose.scale == 0.0 or is_thick(nib, pose, grid) or is_fillable(nib.at(pose), grid)
}

// Whether the nib is too thick for rounding to spoil, so that its corners needn't be checked.
pub fn is_thick(nib: Nib, pose: Pose, grid: Grid) -> Bool {
  is_safe_thickness(pose.scale * nib.thickness(), grid)
}

fn is_safe_thickness(thickness: F64, grid: Grid) -> Bool {
  thickness >= safe_thickness * grid.spacing
}

// A nib that rounding flattens would leave no ink. That's only allowed at the tip of a taper, where
// a scale that's meant to be 0 is often a little more. As at 0, a run of such poses may be blank.
fn flattened_pose(nib: Nib, poses: [Pose], tolerance: F64, grid: Grid) -> Int? {
  claim if result is some(index) {
    0 <= index < poses.size
      and poses[index].scale != 0.0
      and not (poses[index].scale * nib.thickness() >= safe_thickness * grid.spacing)
  }

  thin_pose(nib, poses, tolerance, grid, corners => has_area(corners))
}

// Returns the first pose, apart from a taper's tip, where the rounded nib isn't thick enough.
pub fn thin_pose(
  nib: Nib,
  poses: [Pose],
  tolerance: F64,
  grid: Grid,
  is_enough: pure fn([Node]) -> Bool,
) -> Int? {
  claim if result is some(index) {
    0 <= index < poses.size
      and poses[index].scale != 0.0
      and not (poses[index].scale * nib.thickness() >= safe_thickness * grid.spacing)
  }

  // The nib is measured just once, since that visits all of its corners.
  (radius, thickness) = (nib.radius(), nib.thickness())
  widest_tip = max(tolerance, finest_tolerance * grid.spacing)
  var largest_scale = 0.0
  for pose in poses { largest_scale = max(largest_scale, pose.scale) }
  for index, pose in poses {
    if pose.scale == 0.0 or is_safe_thickness(pose.scale * thickness, grid) { continue }
    is_tip = pose.scale < largest_scale and pose.scale * radius <= widest_tip
    if not is_tip and not is_enough(corners_at(nib, placement_of(pose), grid)) { return index }
  }

  none
}

// `max_steps` limits the extra steps that turns need, since the caller can already see how many
// poses there are.
fn check_steps(poses: [Pose], radius: F64, tolerance: F64, max_steps: Int) fails StrokeError {
  require max_steps >= 0, not poses.is_empty()

  claim succeeds
    == (are_countable(poses, radius, tolerance)
      and added_steps(poses, radius, tolerance) <= max_steps)

  var steps_left = max_steps
  for index in 1..poses.size {
    invariant 0 <= steps_left == max_steps - added_steps(poses[..index], radius, tolerance)

    count =
      steps_between(poses[index - 1], poses[index], radius, tolerance) else fail :too_many_steps
    if count - 1 > steps_left { fail :too_many_steps }
    steps_left -= count - 1
  }
}
