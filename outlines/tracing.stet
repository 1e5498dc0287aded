// Takes a nib through a series of poses, on a grid.

part proofs/tracing

import ../geometry/grid { Grid, Node }
import ../proofs/hull { hull_has_its_start, is_outside }
import ../proofs/mark { Mark, Move, is_fixed, is_same_hold, nib_at, step_count }
import ../proofs/winding { Spot, total_winding, winding }
import ./motion { Placement, placement_between, placement_of, steps_between }
import ./nib { Nib, Pose }
import ./sweep { Sweep, is_shifted }

pub fn outline_on_grid(nib: Nib, poses: [Pose], tolerance: F64, grid: Grid) -> List<List<Node>> {
  require poses.size >= 2

  claim Mark { nib, poses, tolerance, grid }.is_outlined_by(result)
  claim every pose in poses { nib_at(nib, pose, grid).size > 0 }

  // It has all the ink of any stroke that it begins with.
  claim every spot: Spot {
    total_winding(result, spot) == ink_after(nib, poses, tolerance, grid, spot)
  }

  claim every spot: Spot {
    every count in 1..=poses.size {
      total_winding(result, spot) >= ink_after(nib, poses[..count], tolerance, grid, spot)
    }
  }

  sweep_through(nib, poses, tolerance, grid, _ => {}).finish()
}

// Takes the nib through every step of a stroke, and shows `before_step` the sweep on the way.
pub fn sweep_through(
  nib: Nib,
  poses: [Pose],
  tolerance: F64,
  grid: Grid,
  before_step: fn(Sweep),
) -> Sweep {
  require poses.size >= 2

  spec mark = Mark { nib, poses, tolerance, grid }
  claim every spot: Spot { mark.allows(result.ink(spot), spot) }
  claim every pose in poses { nib_at(nib, pose, grid).size > 0 }
  claim identical(sweep_after(nib, poses, tolerance, grid), some(result))
  claim every spot: Spot {
    every count in 1..=poses.size {
      result.ink(spot) >= ink_after(nib, poses[..count], tolerance, grid, spot)
    }
  }

  radius = nib.radius()
  var sweep = Sweep(corners_at(nib, placement_of(poses[0]), grid))
  prove sweep.corners() == nib_at(nib, poses[0], grid)
  prove every spot: Spot {
    mark.stays_near(sweep.ink(spot), spot) and if mark.misses(spot) { sweep.ink(spot) == 0 }
  } by {
    start_is_in_first_step(mark.move_to(1), spot)
  }

  for index in 1..poses.size {
    invariant sweep.corners() == nib_at(nib, poses[index - 1], grid)
    invariant sweep.corners().size == nib.corners.size
    invariant every pose in poses[..index] { nib_at(nib, pose, grid).size > 0 }

    // The floor and the ceiling.
    invariant every spot: Spot { mark.includes_nib(index, sweep.ink(spot), spot) }
    invariant every spot: Spot { mark.stays_near(sweep.ink(spot), spot) }

    // A fixed nib's outline is exact so far.
    invariant if is_fixed(poses) { sweep.is_whole() }
    invariant every spot: Spot {
      if is_fixed(poses) and mark.misses(spot) { sweep.ink(spot) == 0 }
    }

    invariant every spot: Spot {
      every done in 1..index {
        if is_fixed(poses) { mark.move_to(done).includes_slide(sweep.ink(spot), spot) }
      }
    }

    // A shorter stroke would have stopped at one of the sweeps so far.
    invariant identical(sweep_after(nib, poses[..index], tolerance, grid), some(sweep))
    invariant every spot: Spot {
      every count in 1..=index {
        sweep.ink(spot) >= ink_after(nib, poses[..count], tolerance, grid, spot)
      }
    }

    (from, to) = (poses[index - 1], poses[index])
    count = steps_between(from, to, radius, tolerance) else panic("the steps have been counted")
    prove identical(mark.move_to(index), Move { nib, from, to, count, grid })
    follow(edit sweep, nib, from, to, count, grid, before_step)
  }

  sweep
}

// Moves the nib from one pose to the next, in `count` steps.
fn follow(
  edit sweep: Sweep,
  nib: Nib,
  from: Pose,
  to: Pose,
  count: Int,
  grid: Grid,
  before_step: fn(Sweep),
) {
  proved require count >= 1 and sweep.corners().size == nib.corners.size
  proved require sweep.corners() == nib_at(nib, from, grid)

  spec move = Move { nib, from, to, count, grid }
  claim sweep.corners() == move.end() and sweep.corners().size == nib.corners.size
  claim identical(sweep_after_steps(old sweep, move, count), some(sweep))
  claim every spot: Spot { sweep.ink(spot) >= (old sweep).ink(spot) }
  claim every spot: Spot { move.includes_steps(sweep.ink(spot), spot) }
  claim every spot: Spot {
    if move.is_far_from(spot) { sweep.ink(spot) == (old sweep).ink(spot) }
  }

  spec slides = is_same_hold(from, to) and count == 1 and (old sweep).is_whole()
  claim if slides { sweep.is_whole() }
  claim every spot: Spot {
    if slides { move.includes_slide(sweep.ink(spot), spot) }
  }

  claim every spot: Spot {
    if slides and move.misses(spot) { sweep.ink(spot) == (old sweep).ink(spot) }
  }

  for step in 1..count {
    invariant identical(sweep_after_steps(old sweep, move, step - 1), some(sweep))
    invariant sweep.corners() == move.nib_after(step - 1)
    invariant sweep.corners().size == nib.corners.size
    invariant every spot: Spot { sweep.ink(spot) >= (old sweep).ink(spot) }
    invariant every spot: Spot {
      every done in 0..step { sweep.ink(spot) >= winding(move.nib_after(done), spot) }
    }

    invariant every spot: Spot {
      if move.is_far_from(spot) { sweep.ink(spot) == (old sweep).ink(spot) }
    }

    before_step(sweep)
    sweep.move_to(corners_at(nib, placement_between(from, to, F64(step) / F64(count)), grid))
    prove sweep.corners() == move.nib_after(step)
  }

  prove sweep.corners() == move.nib_after(count - 1)
  corners = corners_at(nib, placement_of(to), grid)
  prove corners == move.end() and corners == move.nib_after(count)
  prove if slides { is_shifted(sweep.corners(), corners) } by {
    same_hold_same_shape(nib, from, to, grid)
  }

  before_step(sweep)
  sweep.move_to(corners)
}

// The position and the shape are rounded apart, so a fixed nib is the same polygon everywhere.
pub fn corners_at(nib: Nib, placement: Placement, grid: Grid) -> List<Node> {
  position = grid.nearest(placement.position)
  nib.corners.map(corner => {
    position.plus(grid.nearest((corner * placement.scale).rotate(placement.heading)))
  })
}
