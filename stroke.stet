// Takes a nib through a series of poses.

import vectors { vec2 }
import ./grid { Grid, Node }
import ./nib { Nib, Point, Pose, direction }
import ./sweep { Sweep }

// The cases about a pose hold its index.
pub type StrokeError = pose_not_finite(Int) | negative_scale(Int) | too_large

StrokeError is Shown {
  fn text(self) -> Text {
    match self {
      :pose_not_finite(index) => "pose {index} has a number that isn't finite"
      :negative_scale(index) => "pose {index} has a negative scale"
      :too_large => "the stroke reaches too far from the origin for floats to measure"
    }
  }
}

pub fn outline(nib: Nib, poses: [Pose]) -> List<List<Point>> fails StrokeError {
  check_poses(poses)
  first = poses.first() else return []
  grid = grid_for(nib, poses)

  // This keeps clear of the grid, so that the nib comes back to the last digit.
  if poses.all(pose => pose == first) { return [nib.at(first)] }

  outline_on_grid(nib, poses, grid).map(contour => contour.map(node => grid.point_at(node)))
}

fn check_poses(poses: [Pose]) fails StrokeError {
  for index, pose in poses {
    if not [pose.x, pose.y, pose.angle, pose.scale].all(number => number.is_finite()) {
      fail :pose_not_finite(index)
    }

    if pose.scale < 0.0 { fail :negative_scale(index) }
  }
}

fn grid_for(nib: Nib, poses: [Pose]) -> Grid fails StrokeError {
  radius = nib.radius()
  if not radius.is_finite() { fail :too_large }
  var reach = 0.0
  for pose in poses {
    reach = max(reach, max(pose.x.abs(), pose.y.abs()) + pose.scale * radius)
  }

  Grid.covering(reach) else fail :too_large
}

fn outline_on_grid(nib: Nib, poses: [Pose], grid: Grid) -> List<List<Node>> {
  var sweep = Sweep(corners_at(nib, poses[0], grid))
  for index in 1..poses.size { sweep.move_to(corners_at(nib, poses[index], grid)) }
  sweep.finish()
}

// The position and the shape are rounded apart, so a fixed nib is the same polygon everywhere.
fn corners_at(nib: Nib, pose: Pose, grid: Grid) -> List<Node> {
  position = grid.nearest(vec2(pose.x, pose.y))
  heading = direction(pose.angle)
  nib.corners.map(corner => position.plus(grid.nearest((corner * pose.scale).rotate(heading))))
}
