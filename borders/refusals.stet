// Decides whether a drawing is refused before any of it is traced, and says why.

import ../geometry/grid { Grid, has_depth }
import ../outlines/stroke {
  StrokeError, default_max_steps, is_acceptable, is_thick, thin_pose, validate,
}
import ./drawing { Stroke, coarsest_grid, is_on_integers }

// The cases about a stroke hold its index.
pub type BorderError =
  | invalid_tolerance
  | invalid_hole_area
  | invalid_unit
  | stroke_refused(Int, StrokeError)  // This also holds why its outline would be refused.
  | nib_too_thin(Int)
  | unit_too_fine(F64)  // This holds the finest unit that the drawing allows.
  | too_many_crossings

BorderError is Shown {
  fn text(self) -> Text {
    match self {
      :invalid_tolerance => StrokeError.invalid_tolerance.text()
      :invalid_hole_area => "the least area for a hole has to be finite, and can't be negative"
      :invalid_unit => "the unit has to be a finite number above zero"
      :stroke_refused(index, reason) => "stroke {index}: {reason}"
      :nib_too_thin(index) => "stroke {index} has too thin a nib for a drawing that reaches so far"
      :unit_too_fine(finest) => "floats can't measure this drawing in a unit finer than {finest}"
      :too_many_crossings => "the strokes' outlines cross more than max_crossings times"
    }
  }
}

pub spec fn are_settings_valid(tolerance: F64, min_hole_area: F64, unit: F64?) -> Bool {
  tolerance > 0.0
    and tolerance.is_finite()
    and min_hole_area >= 0.0
    and min_hole_area.is_finite()
    and if unit is some(length) { length > 0.0 and length.is_finite() }
}

pub spec fn is_acceptable_stroke(stroke: Stroke, tolerance: F64, max_steps: Int?) -> Bool {
  is_acceptable(stroke.nib, stroke.poses, tolerance, max_steps else default_max_steps(stroke.nib))
}

// Whether only its crossings could get a drawing refused.
pub spec fn is_acceptable_drawing(
  strokes: [Stroke],
  tolerance: F64,
  min_hole_area: F64,
  max_steps: Int?,
  unit: F64?,
) -> Bool {
  are_settings_valid(tolerance, min_hole_area, unit)
    and (every stroke in strokes { is_acceptable_stroke(stroke, tolerance, max_steps) })
    and if coarsest_grid(strokes) is some(grid) {
      (every stroke in strokes { not is_too_thin(stroke, tolerance, grid) })
        and if unit is some(length) { not (length < grid.spacing) }
    }
}

pub fn check_drawing(
  strokes: [Stroke],
  tolerance: F64,
  min_hole_area: F64,
  max_steps: Int?,
  unit: F64?,
) fails BorderError {
  require (max_steps else 0) >= 0

  claim succeeds == is_acceptable_drawing(strokes, tolerance, min_hole_area, max_steps, unit)

  if not (tolerance > 0.0 and tolerance.is_finite()) { fail :invalid_tolerance }
  if not (min_hole_area >= 0.0 and min_hole_area.is_finite()) { fail :invalid_hole_area }
  if unit is some(length) and not (length > 0.0 and length.is_finite()) { fail :invalid_unit }
  for index, stroke in strokes {
    limit = max_steps else default_max_steps(stroke.nib)
    validate(stroke.nib, stroke.poses, tolerance, limit) catch reason {
      fail :stroke_refused(index, reason)
    }
  }

  grid = coarsest_grid(strokes) else return
  for index, stroke in strokes {
    if is_too_thin(stroke, tolerance, grid) { fail :nib_too_thin(index) }
  }

  if unit is some(length) and length < grid.spacing { fail :unit_too_fine(grid.spacing) }
}

// How far rounding may move a side of the nib, in halves of a spacing, in x or in y. Integers are
// on every grid, so they only move as the whole border is rounded. Others may be rounded before
// that, and may be up to two spacings from where the nib is judged.
const integer_drift: u8 = 1
const other_drift: u8 = 6

// Whether rounding could leave none of the nib's ink at some pose, apart from a taper's tip.
pub fn is_too_thin(stroke: Stroke, tolerance: F64, grid: Grid) -> Bool {
  claim if result {
    any pose in stroke.poses { pose.scale != 0.0 and not is_thick(stroke.nib, pose, grid) }
  }

  drift = if is_on_integers(stroke) { integer_drift } else { other_drift }
  thin_pose(stroke.nib, stroke.poses, tolerance, grid, corners => has_depth(corners, drift))
    is not none
}
