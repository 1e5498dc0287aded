// Computes the outline swept by a convex pen tip that moves, turns and changes size, and the
// border of many such strokes together.
//
// This is the only file that callers import. The rest of the package is in these folders.
//   outlines/  makes the outline of one stroke. Start at stroke.stet and tracing.stet.
//   borders/   merges outlines into a border. Start at stages.stet.
//   geometry/  has the exact arithmetic that both of those use.
//   proofs/    defines the terms that claims are written in, and outlines/proofs/ has lemmas.
//              Nothing in either is run, and nor is proved.stet.

pub module

import ./borders/allowance { Allowance }
import ./borders/drawing
import ./borders/refusals
import ./borders/shaping
import ./borders/stages
import ./geometry/grid as grids { off_the_grid }
import ./outlines/fillable { is_fillable }
import ./outlines/nib as nibs
import ./outlines/stroke
import ./outlines/tracing { outline_on_grid }
import ./proofs/mark

// A point has an x and a y. It's std's `Vec2<F64>`.
pub type Point = grids.Point

// A position, with an angle in radians and a scale, as in `Pose { x: 1.0, y: 2.0, angle: 0.5 }`.
pub type Pose = nibs.Pose

// A convex pen tip. `Nib(corners)` makes one, and `nib.at(pose)` returns its corners in a pose.
pub type Nib = nibs.Nib

// A nib and the poses that it goes through, as in `Stroke { nib, poses }`.
pub type Stroke = drawing.Stroke

// One connected piece of ink. Its `outer` contour runs counterclockwise, and its `holes` clockwise.
pub type Shape = shaping.Shape

pub type NibError = nibs.NibError
pub type StrokeError = stroke.StrokeError
pub type BorderError = refusals.BorderError

// Returns the outline of the mark that the nib leaves as it goes through the poses in order. Fill
// the contours together, wherever their winding count is nonzero.
//
// Between poses, the position, angle and scale change at steady rates. Angles aren't wrapped, so
// going from 0 to 2π is a full turn. Where the nib turns, the outline is within `tolerance` of the
// true mark, in the same units as the positions.
//
// Each turn is cut into steps, and a large enough angle needs more of them than memory can hold. So
// a stroke is refused if it needs more than `max_steps` between its poses. By default, that's two
// million divided by the number of the nib's corners.
pub fn outline(nib: Nib, poses: [Pose], tolerance: F64, max_steps: Int? = none) -> List<List<Point>>
    fails StrokeError {
  require (max_steps else 0) >= 0

  claim never panics except [off_the_grid]
  claim terminates

  // proved.stet shows that ordinary strokes are acceptable.
  claim succeeds
    == stroke.is_acceptable(nib, poses, tolerance, max_steps else stroke.default_max_steps(nib))

  // A stroke that never moves or changes returns the nib itself.
  spec is_still = every pose in poses { pose == poses[0] }
  claim if succeeds and is_still {
    if poses.is_empty() {
      result.is_empty()
    } else {
      result.size == 1 and identical(result[0], nib.at(poses[0]))
    }
  }

  // Unless its scale is 0, that's far thicker than rounding, or has been found to have an inside.
  spec its_grid = stroke.grid_for(nib, poses)
  claim if succeeds and is_still and not poses.is_empty() and poses[0].scale != 0.0 {
    stroke.is_thick(nib, poses[0], its_grid) or is_fillable(result[0], its_grid)
  }

  // Any other is traced on a grid, where it has all the ink that it should, and no more.
  claim if succeeds and not is_still {
    stroke.traced(nib, poses, tolerance) is some(contours)
      and mark.shows(result, contours, its_grid)
      and mark.Mark { nib, poses, tolerance, grid: its_grid }.is_outlined_by(contours)
  }

  // No outline comes from a grid that's too coarse for integers. Its spacing is a power of two.
  claim if succeeds and stroke.reach_of(poses, nib.radius()) >= 1.0 { its_grid.spacing <= 1.0 }

  // At each pose, the nib on that grid is `nib.at(pose)`, give or take rounding.
  claim if succeeds and not is_still {
    every pose in poses {
      mark.is_rounded(mark.nib_at(nib, pose, its_grid), nib.at(pose), its_grid)
    }
  }

  stroke.validate(nib, poses, tolerance, max_steps else stroke.default_max_steps(nib))
  first = poses.first() else return []

  // This keeps clear of the grid, so that the nib comes back to the last digit.
  if stroke.is_still(poses) { return [nib.at(first)] }

  grid = stroke.grid_for(nib, poses)
  contours = outline_on_grid(nib, poses, tolerance, grid)
  prove every pose in poses {
    mark.is_rounded(mark.nib_at(nib, pose, grid), nib.at(pose), grid)
  } by {
    mark.nib_is_rounded(nib, pose, grid)
  }

  contours.map(contour => contour.map(node => grid.point_at(node)))
}

// Returns the border of all that the strokes' outlines fill, as a cutter or a font needs it. No
// contour crosses another or touches itself, so any fill rule will do. The order of the strokes
// makes no difference.
//
// A hole that encloses less than `min_hole_area` is filled, along with any shapes inside it. The
// tolerance and `max_steps` apply to each stroke, as they do in `outline`. A tangle can have more
// crossings than memory can hold, so a drawing is refused if over `max_crossings` would be held at
// once. Those that are hidden inside the ink seldom have to be.
//
// With a `unit`, which is a length in the drawing, each coordinate comes back as the nearest whole
// number of units from (0, 0), and a half goes up. Detail that's finer than a unit may be lost, and
// so may a slanted line that's up to 1.42 units wide. The tolerance and `min_hole_area` stay in
// the drawing's own measure.
pub fn border(
  strokes: [Stroke],
  tolerance: F64,
  min_hole_area: F64 = 0.0,
  max_steps: Int? = none,
  max_crossings: Size = 10_000_000,
  unit: F64? = none,
) -> List<Shape> fails BorderError {
  require (max_steps else 0) >= 0

  // proved.stet shows that ordinary drawings are acceptable.
  claim if refusals.is_acceptable_drawing(strokes, tolerance, min_hole_area, max_steps, unit) {
    succeeds or fails :too_many_crossings
  } else {
    fails
  }

  // With a unit, every coordinate is a whole number.
  claim if succeeds and unit is not none {
    every shape in result { shaping.has_whole_corners(shape) }
  }

  refusals.check_drawing(strokes, tolerance, min_hole_area, max_steps, unit)
  grid = drawing.coarsest_grid(strokes) else return []
  var allowance = Allowance { crossings: max_crossings }
  stages.border_of(strokes, tolerance, grid, min_hole_area, unit, edit allowance) catch _ {
    fail :too_many_crossings
  }
}
