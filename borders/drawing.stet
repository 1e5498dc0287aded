// The strokes of a drawing, and the grid that their border is put on.

import ../geometry/grid { Grid, Point }
import ../outlines/nib { Nib, Pose }
import ../outlines/stroke { grid_for, is_still }
import ./allowance { Allowance, TooManyCrossings }
import ./coarseness { Coarseness, same_grid }
import ./merged { Merged }
import ./seams { Seams }
import ./shaping { exact_once_filled }
import ./slicing { Trail }
import ./snapping { merge, snap_keeping_overlaps }
import ./uniting { Layer, united }

pub data Stroke { nib: Nib, poses: List<Pose> }

// Whether it's a fixed integer nib on integer positions.
pub fn is_on_integers(stroke: Stroke) -> Bool {
  first = stroke.poses.first() else return true
  stroke.nib.at(Pose { ..first, x: 0.0, y: 0.0 }).all(corner => corner.map(F64.round) == corner)
    and stroke.poses.all(pose => pose == Pose { ..first, x: pose.x.round(), y: pose.y.round() })
}

pub fn has_ink(stroke: Stroke) -> Bool { stroke.poses.any(pose => pose.scale != 0.0) }
pub fn grid_of(stroke: Stroke) -> Grid { grid_for(stroke.nib, stroke.poses) }

// This is none if no stroke has any ink.
pub fn coarsest_grid(strokes: [Stroke]) -> Grid? {
  claim if result is some(grid) {
    any stroke in strokes { has_ink(stroke) and identical(grid, grid_of(stroke)) }
  }

  var coarsest: Grid? = none
  for stroke in strokes {
    if not has_ink(stroke) { continue }
    grid = grid_of(stroke)
    if grid.spacing > (coarsest?.spacing else 0.0) { coarsest = grid }
  }

  coarsest
}

// Returns the ink of all the strokes, on their coarsest grid. Pinholes may
// be filled already.
//
// Plain rounding can turn a sliver of an outline inside out, and that would cut a crack in the ink
// around it. So what has to be rounded is merged by itself first, which leaves no negative ink.
pub fn merged_ink(
  strokes: [Stroke],
  tolerance: F64,
  grid: Grid,
  min_hole_area: F64,
  edit allowance: Allowance,
) -> Merged fails TooManyCrossings {
  var layers = List<Layer>(), by_coarseness = Map<Coarseness, List<Layer>>(), seams = Seams()
  for index in inked_in_order(strokes) {
    stroke = strokes[index]
    if is_still(stroke.poses) {
      corners = stroke.nib.at(stroke.poses[0]).map(corner => grid.cell_of(corner))
      contours = merge([Layer { contours: [corners] }], same_grid, edit allowance).contours
      seams.add(contours, same_grid)
      layers.push(Layer { contours })
      continue
    }

    own_grid = if is_on_grid(stroke, grid) { grid } else { grid_of(stroke) }
    trail = Trail { nib: stroke.nib, poses: stroke.poses, tolerance, grid: own_grid }
    layer = Layer { contours: trail.outline(), trail }
    coarseness = Coarseness.between(own_grid, grid)
    seams.add(layer.contours, coarseness)
    if coarseness == same_grid {
      layers.push(layer)
    } else {
      by_coarseness.get_or_insert(coarseness, []).push(layer)
    }
  }

  for coarseness, outlines in by_coarseness {
    layers.push(Layer { contours: merge(outlines, coarseness, edit allowance).contours })
  }

  if not strokes.all(stroke => not has_ink(stroke) or is_on_integers(stroke)) {
    for bridge in seams.bridges() { layers.push(Layer { contours: [bridge] }) }
    return merge(layers, same_grid, edit allowance)
  }

  // Integers aren't rounded, so any gap between them is meant, and their border can be exact.
  overlay = united(layers, same_grid, allowance)
  if min_hole_area > 0.0 and not overlay.is_exact() {
    if exact_once_filled(overlay, grid, min_hole_area) is some(ink) { return ink }
  }

  snap_keeping_overlaps(overlay, edit allowance)
}

// Returns the index of each different stroke that has ink. How the strokes are grouped decides how
// many crossings are counted, so this order doesn't depend on the one that they were given in.
fn inked_in_order(strokes: [Stroke]) -> List<Int> {
  var keyed = List<(List<F64>, Int)>()
  for index, stroke in strokes {
    if has_ink(stroke) { keyed.push((numbers_of(stroke), index)) }
  }

  keyed.sort_with((one, other) => one.0 < other.0)
  keyed.dedup_by(entry => entry.0[..])
  keyed.map(entry => entry.1)
}

fn numbers_of(stroke: Stroke) -> List<F64> {
  var numbers: List<F64> = [F64(stroke.poses.size)]
  for pose in stroke.poses { numbers.extend([pose.x, pose.y, pose.angle, pose.scale]) }
  for corner in stroke.nib.corners { numbers.extend([corner.x, corner.y]) }
  numbers
}

// Whether its outline can be traced on a grid that's coarser than its own, with nothing rounded.
fn is_on_grid(stroke: Stroke, grid: Grid) -> Bool {
  stroke.poses.all(pose => {
    pose.angle == stroke.poses[0].angle
      and grid.has(Point { x: pose.x, y: pose.y })
      and stroke.nib.at(Pose { ..pose, x: 0.0, y: 0.0 }).all(corner => grid.has(corner))
  })
}
