// Rules about whole kinds of stroke, and about how two strokes compare.

import ./borders/drawing { coarsest_grid, has_ink }
import ./borders/refusals {
  are_settings_valid, is_acceptable_drawing, is_acceptable_stroke, is_too_thin,
}
import ./geometry/grid { Grid, reach_limit }
import ./outlines/fillable { is_fillable }
import ./outlines/motion { added_steps, are_countable }
import ./outlines/stroke {
  default_max_steps, grid_for, is_acceptable, is_thick, never_turns, reach_at, reach_of, traced,
}
import ./outlines/tracing { going_on_keeps_ink }
import ./penstroke { Nib, Pose, Stroke, outline }
import ./proofs/winding { Spot, total_winding }

// The pose makes sense, and its position and scale are at most `limit`.
spec fn is_within(pose: Pose, limit: F64) -> Bool {
  pose.x.abs() <= limit
    and pose.y.abs() <= limit
    and pose.angle.is_finite()
    and 0.0 <= pose.scale <= limit
}

pub proof fn a_still_stroke_returns_the_nib(nib: Nib, poses: [Pose], tolerance: F64) {
  require tolerance > 0.0, tolerance.is_finite(), nib.radius().abs() <= 1e25
  require poses.size > 0, every pose in poses { pose == poses[0] and is_within(pose, 1e25) }
  require every pose in poses { reach_at(pose, nib.radius()) < reach_limit }
  require poses[0].scale == 0.0
    or is_thick(nib, poses[0], grid_for(nib, poses))
    or is_fillable(nib.at(poses[0]), grid_for(nib, poses))

  claim outline(nib, poses, tolerance) is [contour] and identical(contour, nib.at(poses[0]))
}

// The nib is within a million units of the origin. It's at most that large, and unless its scale is
// 0, it's at least a millionth of a unit thick.
spec fn is_ordinary(nib: Nib, pose: Pose) -> Bool {
  is_within(pose, 1e6)
    and 0.0 <= nib.radius() <= 1e25
    and 0.0 <= pose.scale * nib.radius() <= 1e6
    and (pose.scale == 0.0 or pose.scale * nib.thickness() >= 1e-6)
}

// `outline` claims that it refuses no stroke that's acceptable.
pub proof fn an_ordinary_stroke_is_accepted(nib: Nib, poses: [Pose], tolerance: F64) {
  require tolerance > 0.0, tolerance.is_finite(), every pose in poses { is_ordinary(nib, pose) }
  require any pose in poses { pose.scale * nib.radius() >= 1e-6 }

  claim if never_turns(poses) { is_acceptable(nib, poses, tolerance, default_max_steps(nib)) }
  claim if tolerance >= 1e-6
      and are_countable(poses, nib.radius(), tolerance)
      and added_steps(poses, nib.radius(), tolerance) <= 2_000_000 / nib.corners.size {
    is_acceptable(nib, poses, tolerance, default_max_steps(nib))
  }

  prove every pose in poses { reach_at(pose, nib.radius()) <= 2.01e6 }
  prove any pose in poses { reach_at(pose, nib.radius()) >= 1e-7 }
  prove 1e-7 <= reach_of(poses, nib.radius()) <= 2.01e6
  prove 0.0 <= grid_for(nib, poses).spacing <= 9.5e-10

  if never_turns(poses) { no_turn_adds_no_steps(poses, nib.radius(), tolerance) }
  prove 1024.0 * grid_for(nib, poses).spacing <= 1e-6
}

// If ordinary strokes each have an outline, putting them together makes none of them too thin.
pub proof fn an_ordinary_drawing_is_accepted(
  strokes: [Stroke],
  tolerance: F64,
  min_hole_area: F64,
  max_steps: Int?,
) {
  require are_settings_valid(tolerance, min_hole_area, none)
  require every stroke in strokes { is_acceptable_stroke(stroke, tolerance, max_steps) }
  require every stroke in strokes { is_ordinary_stroke(stroke) }

  claim is_acceptable_drawing(strokes, tolerance, min_hole_area, max_steps, none)

  grid = coarsest_grid(strokes) else return
  prove every stroke in strokes {
    if has_ink(stroke) { 1024.0 * grid_for(stroke.nib, stroke.poses).spacing <= 1e-6 }
  } by {
    an_ordinary_grid_is_fine(stroke)
  }

  prove 1024.0 * grid.spacing <= 1e-6
  prove every stroke in strokes { not is_too_thin(stroke, tolerance, grid) } by {
    an_ordinary_nib_is_thick(stroke, tolerance, grid)
  }
}

// A drawing that's acceptable without a unit is acceptable with any that's 1 or more, or that's at
// least a billionth of each inked stroke's reach.
pub proof fn a_fair_unit_is_accepted(
  strokes: [Stroke],
  tolerance: F64,
  min_hole_area: F64,
  max_steps: Int?,
  unit: F64,
) {
  require is_acceptable_drawing(strokes, tolerance, min_hole_area, max_steps, none)
  require unit > 0.0, unit.is_finite()
  require every stroke in strokes {
    if has_ink(stroke) {
      allows_unit(reach_of(stroke.poses, stroke.nib.radius()), unit)
    }
  }

  claim is_acceptable_drawing(strokes, tolerance, min_hole_area, max_steps, unit)
}

spec fn allows_unit(reach: F64, unit: F64) -> Bool {
  reach >= 1e-14 and (unit >= 1.0 or unit >= reach * 1e-9)
}

spec fn is_ordinary_stroke(stroke: Stroke) -> Bool {
  every pose in stroke.poses {
    is_ordinary(stroke.nib, pose)
      and (pose.scale == 0.0 or pose.scale * stroke.nib.radius() >= 1e-6)
  }
}

proof fn an_ordinary_grid_is_fine(stroke: Stroke) {
  require is_ordinary_stroke(stroke), has_ink(stroke)

  claim 1024.0 * grid_for(stroke.nib, stroke.poses).spacing <= 1e-6

  (nib, poses) = (stroke.nib, stroke.poses)
  prove every pose in poses { reach_at(pose, nib.radius()) <= 2.01e6 }
  prove any pose in poses { reach_at(pose, nib.radius()) >= 1e-7 }
  prove 1e-7 <= reach_of(poses, nib.radius()) <= 2.01e6
  prove 0.0 <= grid_for(nib, poses).spacing <= 9.5e-10
}

proof fn an_ordinary_nib_is_thick(stroke: Stroke, tolerance: F64, grid: Grid) {
  require is_ordinary_stroke(stroke), 1024.0 * grid.spacing <= 1e-6

  claim not is_too_thin(stroke, tolerance, grid)
}

proof fn no_turn_adds_no_steps(poses: [Pose], radius: F64, tolerance: F64) {
  require never_turns(poses), every pose in poses { pose.angle.is_finite() }

  claim are_countable(poses, radius, tolerance) and added_steps(poses, radius, tolerance) == 0

  if poses.size > 1 {
    no_turn_adds_no_steps(poses[..poses.size - 1], radius, tolerance)
  }
}

// A stroke that goes on to visit its own poses again, in any order, has all the ink that it had.
pub proof fn retracing_cuts_no_hole(nib: Nib, once: [Pose], retraced: [Pose], tolerance: F64) {
  require is_acceptable(nib, once, tolerance, Int.max_value())
  require 2 <= once.size <= retraced.size, identical(retraced[..once.size], once)
  require every pose in retraced {
    any earlier in once { identical(pose, earlier) }
  }

  claim identical(grid_for(nib, retraced), grid_for(nib, once))
  claim if traced(nib, once, tolerance) is some(before)
      and traced(nib, retraced, tolerance) is some(after) {
    every spot: Spot {
      total_winding(after, spot) >= total_winding(before, spot) >= 0
    }
  }

  // The two strokes reach as far, so they share a grid, and on it one carries on from the other.
  going_on_keeps_ink(nib, once, retraced, tolerance, grid_for(nib, once))
}
