// Says what the ink of a stroke has to be. Each rule takes the outline's winding count at a spot.
// None of this is compiled.

part rounding

import ../geometry/grid { Coordinate, Grid, Node, Point }
import ../outlines/motion { Placement, placement_between, placement_of, steps_between }
import ../outlines/nib { Nib, Pose }
import ../outlines/tracing { corners_at }
import ./hull { is_outside, is_well_outside }
import ./winding { Spot, Time, total_winding, winding }

// The points are the contours' nodes, at the grid's spacing.
pub spec fn shows(points: [List<Point>], contours: [List<Node>], grid: Grid) -> Bool {
  points.size == contours.size and every index, contour in contours {
    points[index].size == contour.size and every at, node in contour {
      identical(points[index][at].x, F64(node.x) * grid.spacing)
        and identical(points[index][at].y, F64(node.y) * grid.spacing)
    }
  }
}

// Each node is near its point. The prover only follows the rounding of floats of moderate size.
pub spec fn is_rounded(nodes: [Node], points: [Point], grid: Grid) -> Bool {
  nodes.size == points.size and every index, node in nodes {
    is_near(node.x, points[index].x, grid.spacing)
      and is_near(node.y, points[index].y, grid.spacing)
  }
}

pub spec fn is_near(coordinate: Coordinate, value: F64, spacing: F64) -> Bool {
  opaque
  if 1e-30 <= spacing <= 1e30 { (F64(coordinate) - value / spacing).abs() <= 17.0 }
}

// A moving stroke, as it's traced on a grid.
pub spec data Mark { nib: Nib, poses: List<Pose>, tolerance: F64, grid: Grid }

// The part of a stroke from one pose to the next, which takes `count` steps.
pub spec data Move { nib: Nib, from: Pose, to: Pose, count: Int, grid: Grid }

pub spec fn Mark.is_outlined_by(self, contours: [List<Node>]) -> Bool {
  every spot: Spot { @allows(total_winding(contours, spot), spot) }
}

pub spec fn Mark.allows(self, ink: Int, spot: Spot) -> Bool {
  @includes_nib(@poses.size, ink, spot)
    and @stays_near(ink, spot)
    and if is_fixed(@poses) { @is_exact(ink, spot) }
}

// There's no less ink than none, nor than the nib has at any of the first `count` poses, or at any
// step between two of them.
pub spec fn Mark.includes_nib(self, count: Int, ink: Int, spot: Spot) -> Bool {
  ink >= 0
    and 0 <= count <= @poses.size
    and (every pose in @poses[..count] { ink >= winding(nib_at(@nib, pose, @grid), spot) })
    and every index in 1..count { @move_to(index).includes_steps(ink, spot) }
}

pub spec fn Move.includes_steps(self, ink: Int, spot: Spot) -> Bool {
  every step in 1..@count { ink >= winding(@nib_after(step), spot) }
}

// All the ink is within a grid spacing of the hull of the nib's places before and after some step.
pub spec fn Mark.stays_near(self, ink: Int, spot: Spot) -> Bool {
  ink == 0 or any index in 1..@poses.size { not @move_to(index).is_far_from(spot) }
}

pub spec fn Move.is_far_from(self, spot: Spot) -> Bool {
  every step in 1..=@count {
    is_well_outside(@nib_after(step - 1), @nib_after(step), spot)
  }
}

pub spec fn is_fixed(poses: [Pose]) -> Bool {
  every pose in poses { is_same_hold(pose, poses[0]) }
}

pub spec fn is_same_hold(one: Pose, other: Pose) -> Bool {
  identical(one.angle, other.angle) and identical(one.scale, other.scale)
}

// The spot is inked if the nib is over it at any moment, and blank if the nib always misses it.
spec fn Mark.is_exact(self, ink: Int, spot: Spot) -> Bool {
  (if @misses(spot) { ink == 0 })
    and every index in 1..@poses.size { @move_to(index).includes_slide(ink, spot) }
}

pub spec fn Mark.misses(self, spot: Spot) -> Bool {
  every index in 1..@poses.size { @move_to(index).misses(spot) }
}

pub spec fn Move.misses(self, spot: Spot) -> Bool { is_outside(@start(), @end(), spot) }

pub spec fn Move.includes_slide(self, ink: Int, spot: Spot) -> Bool {
  (start, end) = (@start(), @end())
  start.size > 0 and end.size > 0 and every time: Time {
    if 0 <= time.ticks <= spot.per {
      ink >= winding(start, spot.seen_on_way(start[0], end[0], time))
    }
  }
}

pub spec fn Mark.move_to(self, index: Int) -> Move {
  require 1 <= index < @poses.size

  (from, to) = (@poses[index - 1], @poses[index])
  Move { nib: @nib, from, to, count: step_count(@nib, from, to, @tolerance), grid: @grid }
}

pub spec fn step_count(nib: Nib, from: Pose, to: Pose, tolerance: F64) -> Int {
  steps_between(from, to, nib.radius(), tolerance) else 1
}

pub spec fn Move.start(self) -> [Node] { nib_at(@nib, @from, @grid) }
pub spec fn Move.end(self) -> [Node] { nib_at(@nib, @to, @grid) }

pub spec fn Move.nib_after(self, step: Int) -> [Node] {
  if step <= 0 { return @start() }
  if not (step < @count <= Int.max_value()) { return @end() }
  nib_in(@nib, placement_between(@from, @to, F64(step) / F64(@count)), @grid)
}

pub spec fn nib_at(nib: Nib, pose: Pose, grid: Grid) -> [Node] {
  opaque
  nib_in(nib, placement_of(pose), grid)
}

spec fn nib_in(nib: Nib, placement: Placement, grid: Grid) -> [Node] {
  opaque
  known_corners(nib, placement, grid) else []
}

// To a proof, this is none if the call doesn't return. A stroke that has an outline made the call.
fn known_corners(nib: Nib, placement: Placement, grid: Grid) -> List<Node>? {
  corners_at(nib, placement, grid)
}
