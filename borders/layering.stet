// Turns a drawing's strokes into layers of ink on its coarsest grid.
//
// Plain rounding can turn a sliver of an outline inside out, and that would cut a crack in the ink
// around it. So what has to be rounded is merged by itself first, which leaves no negative ink.

import ../geometry/grid { Grid, Node, Point }
import ../outlines/nib { Pose }
import ../outlines/stroke { is_still }
import ./allowance { Allowance, TooManyCrossings }
import ./coarseness { Coarseness, same_grid }
import ./drawing { Stroke, grid_of, has_ink }
import ./seams { Seams }
import ./slicing { Trail }
import ./snapping { merge }
import ./uniting { Layer }

// One stroke's ink, and how many times as coarse the drawing's grid is as the one that it's on.
pub data Tracing { layer: Layer, coarseness: Coarseness }

// Repeated strokes, and those with no ink, are left out.
pub fn tracings_of(
  strokes: [Stroke],
  tolerance: F64,
  grid: Grid,
  edit allowance: Allowance,
) -> List<Tracing> fails TooManyCrossings {
  var tracings = List<Tracing>()
  for index in inked_in_order(strokes) {
    if is_still(strokes[index].poses) {
      tracings.push(trace_still(strokes[index], grid, edit allowance))
    } else {
      tracings.push(trace_moving(strokes[index], tolerance, grid))
    }
  }

  tracings
}

// Returns the index of each different stroke that has ink. How the strokes are grouped decides how
// many crossings are counted, so this order doesn't depend on the one that they were given in.
fn inked_in_order(strokes: [Stroke]) -> List<Int> {
  var keyed = List<(List<F64>, Int)>()
  for index, stroke in strokes {
    if has_ink(stroke) { keyed.push((numbers_of(stroke), index)) }
  }

  keyed.sort_with((one, other) => one.0 < other.0)
  keyed.dedup_by(entry => entry.0[..])
  keyed.map(entry => entry.1)
}

// The count comes first to say where the poses end and the corners begin. Without it, two different
// strokes could have the same numbers, and one would be dropped as a repeat.
fn numbers_of(stroke: Stroke) -> List<F64> {
  var numbers: List<F64> = [F64(stroke.poses.size)]
  for pose in stroke.poses { numbers.extend([pose.x, pose.y, pose.angle, pose.scale]) }
  for corner in stroke.nib.corners { numbers.extend([corner.x, corner.y]) }
  numbers
}

// A still stroke's outline isn't on any grid, so it's rounded straight to the drawing's.
fn trace_still(stroke: Stroke, grid: Grid, edit allowance: Allowance) -> Tracing
    fails TooManyCrossings {
  corners = stroke.nib.at(stroke.poses[0]).map(corner => grid.cell_of(corner))
  ink = merge([Layer { contours: [corners] }], same_grid, edit allowance)
  Tracing { layer: Layer { contours: ink.contours }, coarseness: same_grid }
}

fn trace_moving(stroke: Stroke, tolerance: F64, grid: Grid) -> Tracing {
  own_grid = if is_on_grid(stroke, grid) { grid } else { grid_of(stroke) }
  trail = Trail { nib: stroke.nib, poses: stroke.poses, tolerance, grid: own_grid }
  Tracing {
    layer: Layer { contours: trail.outline(), trail },
    coarseness: Coarseness.between(own_grid, grid),
  }
}

// Whether its outline can be traced on a grid that's coarser than its own, with nothing rounded.
fn is_on_grid(stroke: Stroke, grid: Grid) -> Bool {
  stroke.poses.all(pose => {
    pose.angle == stroke.poses[0].angle
      and grid.has(Point { x: pose.x, y: pose.y })
      and stroke.nib.at(Pose { ..pose, x: 0.0, y: 0.0 }).all(corner => grid.has(corner))
  })
}

// Returns the boxes that close the seams, on the drawing's grid.
pub fn bridges_between(tracings: [Tracing]) -> List<List<Node>> {
  var seams = Seams()
  for tracing in tracings { seams.add(tracing.layer.contours, tracing.coarseness) }
  seams.bridges()
}

// The strokes that share a finer grid are merged there, and come to the drawing's as one layer.
pub fn on_one_grid(take tracings: List<Tracing>, edit allowance: Allowance) -> List<Layer>
    fails TooManyCrossings {
  var layers = List<Layer>(), by_coarseness = Map<Coarseness, List<Layer>>()
  for Tracing { layer, coarseness } in take tracings {
    if coarseness == same_grid {
      layers.push(layer)
    } else {
      by_coarseness.get_or_insert(coarseness, []).push(layer)
    }
  }

  for coarseness, finer in by_coarseness {
    layers.push(Layer { contours: merge(finer, coarseness, edit allowance).contours })
  }

  layers
}
