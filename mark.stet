// Says what the ink of a stroke has to be. Each rule takes the outline's winding count at a spot.
// None of this is compiled.

part proofs/rounding

import ./grid { Coordinate, Grid, Node }
import ./hull { is_outside, is_well_outside }
import ./motion { Placement, placement_between, placement_of, steps_between }
import ./nib { Nib, Point, Pose }
import ./tracing { corners_at }
import ./winding { Spot, Time, total_winding, winding }

// The points are the contours' nodes, at the grid's spacing.
pub spec fn shows(points: [List<Point>], contours: [List<Node>], grid: Grid) -> Bool {
  points.size == contours.size and every index, contour in contours {
    points[index].size == contour.size and every at, node in contour {
      identical(points[index][at].x, F64(node.x) * grid.spacing)
        and identical(points[index][at].y, F64(node.y) * grid.spacing)
    }
  }
}

// Each node is near its point. The prover only follows the rounding of floats of moderate size.
pub spec fn is_rounded(nodes: [Node], points: [Point], grid: Grid) -> Bool {
  nodes.size == points.size and every index, node in nodes {
    is_near(node.x, points[index].x, grid.spacing)
      and is_near(node.y, points[index].y, grid.spacing)
  }
}

pub spec fn is_near(coordinate: Coordinate, value: F64, spacing: F64) -> Bool {
  opaque
  if 1e-30 <= spacing <= 1e30 { (F64(coordinate) - value / spacing).abs() <= 17.0 }
}

pub spec fn is_outline_of(
  contours: [List<Node>],
  nib: Nib,
  poses: [Pose],
  tolerance: F64,
  grid: Grid,
) -> Bool {
  every spot: Spot {
    includes_nib(total_winding(contours, spot), spot, nib, poses, tolerance, grid)
      and stays_near(total_winding(contours, spot), spot, nib, poses, tolerance, grid)
      and if is_fixed(poses) {
        is_exact(total_winding(contours, spot), spot, nib, poses, grid)
      }
  }
}

// There's no less ink than none, nor than the nib has at any pose, or at any step between two.
pub spec fn includes_nib(
  ink: Int,
  spot: Spot,
  nib: Nib,
  poses: [Pose],
  tolerance: F64,
  grid: Grid,
) -> Bool {
  ink >= 0
    and (every pose in poses { ink >= winding(nib_at(nib, pose, grid), spot) })
    and every index in 1..poses.size {
      covers_move(
        ink,
        spot,
        nib,
        poses[index - 1],
        poses[index],
        step_count(nib, poses[index - 1], poses[index], tolerance),
        grid,
      )
    }
}

pub spec fn covers_move(
  ink: Int,
  spot: Spot,
  nib: Nib,
  from: Pose,
  to: Pose,
  count: Int,
  grid: Grid,
) -> Bool {
  every step in 1..count {
    ink >= winding(nib_after(nib, from, to, step, count, grid), spot)
  }
}

// All the ink is within a grid spacing of the hull of the nib's places before and after some step.
pub spec fn stays_near(
  ink: Int,
  spot: Spot,
  nib: Nib,
  poses: [Pose],
  tolerance: F64,
  grid: Grid,
) -> Bool {
  ink == 0 or any index in 1..poses.size {
    not is_far_from_move(
      spot,
      nib,
      poses[index - 1],
      poses[index],
      step_count(nib, poses[index - 1], poses[index], tolerance),
      grid,
    )
  }
}

pub spec fn is_far_from_move(
  spot: Spot,
  nib: Nib,
  from: Pose,
  to: Pose,
  count: Int,
  grid: Grid,
) -> Bool {
  every step in 1..=count {
    is_well_outside(
      nib_after(nib, from, to, step - 1, count, grid),
      nib_after(nib, from, to, step, count, grid),
      spot,
    )
  }
}

pub spec fn is_fixed(poses: [Pose]) -> Bool {
  every pose in poses { is_same_hold(pose, poses[0]) }
}

pub spec fn is_same_hold(one: Pose, other: Pose) -> Bool {
  identical(one.angle, other.angle) and identical(one.scale, other.scale)
}

// The spot is inked if the nib is over it at any moment, and blank if the nib always misses it.
pub spec fn is_exact(ink: Int, spot: Spot, nib: Nib, poses: [Pose], grid: Grid) -> Bool {
  (if is_missed(spot, nib, poses, grid) { ink == 0 }) and every index in 1..poses.size {
    covers_slide(ink, spot, nib_at(nib, poses[index - 1], grid), nib_at(nib, poses[index], grid))
  }
}

pub spec fn is_missed(spot: Spot, nib: Nib, poses: [Pose], grid: Grid) -> Bool {
  every index in 1..poses.size {
    is_outside(nib_at(nib, poses[index - 1], grid), nib_at(nib, poses[index], grid), spot)
  }
}

pub spec fn covers_slide(ink: Int, spot: Spot, start: [Node], end: [Node]) -> Bool {
  start.size > 0 and end.size > 0 and every time: Time {
    if 0 <= time.ticks <= spot.per {
      ink >= winding(start, spot.seen_on_way(start[0], end[0], time))
    }
  }
}

pub spec fn step_count(nib: Nib, from: Pose, to: Pose, tolerance: F64) -> Int {
  steps_between(from, to, nib.radius(), tolerance) else 1
}

pub spec fn nib_at(nib: Nib, pose: Pose, grid: Grid) -> [Node] {
  opaque
  nib_in(nib, placement_of(pose), grid)
}

pub spec fn nib_after(nib: Nib, from: Pose, to: Pose, step: Int, count: Int, grid: Grid) -> [Node] {
  if step <= 0 { return nib_at(nib, from, grid) }
  if not (step < count <= Int.max_value()) { return nib_at(nib, to, grid) }
  nib_in(nib, placement_between(from, to, F64(step) / F64(count)), grid)
}

spec fn nib_in(nib: Nib, placement: Placement, grid: Grid) -> [Node] {
  opaque
  known_corners(nib, placement, grid) else []
}

// To a proof, this is none if the call doesn't return. A stroke that has an outline made the call.
fn known_corners(nib: Nib, placement: Placement, grid: Grid) -> List<Node>? {
  corners_at(nib, placement, grid)
}
