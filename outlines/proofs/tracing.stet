part of tracing

proof fn same_hold_same_shape(nib: Nib, from: Pose, to: Pose, grid: Grid) {
  require is_same_hold(from, to), nib_at(nib, from, grid).size > 0, nib_at(nib, to, grid).size > 0

  claim is_shifted(nib_at(nib, from, grid), nib_at(nib, to, grid))
}

proof fn start_is_in_first_step(move: Move, spot: Spot) {
  require move.count >= 1

  claim if move.is_far_from(spot) or move.misses(spot) {
    is_outside(move.start(), move.start(), spot)
  }

  prove move.nib_after(0) == move.start()

  hull_has_its_start(move.start(), move.nib_after(1), spot)
  hull_has_its_start(move.start(), move.end(), spot)
}

pub proof fn going_on_keeps_ink(
  nib: Nib,
  start: [Pose],
  whole: [Pose],
  tolerance: F64,
  grid: Grid,
) {
  require 2 <= start.size <= whole.size, identical(whole[..start.size], start)

  claim if outline_on_grid(nib, start, tolerance, grid) returns before {
    if outline_on_grid(nib, whole, tolerance, grid) returns after {
      every spot: Spot {
        total_winding(after, spot) >= total_winding(before, spot) >= 0
      }
    }
  }
}

spec fn ink_after(nib: Nib, poses: [Pose], tolerance: F64, grid: Grid, spot: Spot) -> Int {
  if sweep_after(nib, poses, tolerance, grid) is some(sweep) { sweep.ink(spot) } else { 0 }
}

// The sweep so far depends on the poses so far, and not on those to come.
spec fn sweep_after(nib: Nib, poses: [Pose], tolerance: F64, grid: Grid) -> Sweep? {
  to = try poses.last()
  last = poses.size - 1
  if last == 0 { return started(nib, to, grid) }
  before = try sweep_after(nib, poses[..last], tolerance, grid)
  from = poses[last - 1]
  count = step_count(nib, from, to, tolerance)
  sweep_after_steps(before, Move { nib, from, to, count, grid }, count)
}

spec fn sweep_after_steps(start: Sweep, move: Move, steps: Int) -> Sweep? {
  if steps <= 0 { return start }
  stepped(try sweep_after_steps(start, move, steps - 1), move.nib_after(steps))
}

// Only proofs call these two. To them, the result is none if the call doesn't return.
fn started(nib: Nib, pose: Pose, grid: Grid) -> Sweep? {
  Sweep(corners_at(nib, placement_of(pose), grid))
}

fn stepped(before: Sweep, corners: [Node]) -> Sweep? {
  var sweep = copy before
  sweep.move_to(corners)
  sweep
}
