// Takes a nib through a series of poses, on a grid.

part proofs/tracing

import ./grid { Grid, Node }
import ./mark {
  covers_move, covers_slide, includes_nib, is_outline_of, is_far_from_move, is_fixed, nib_after,
  nib_at, stays_near, step_count, is_same_hold, is_missed,
}
import ./hull { hull_has_its_start, is_outside }
import ./motion { Placement, placement_between, placement_of, steps_between }
import ./nib { Nib, Pose }
import ./sweep { Sweep, is_shifted }
import ./winding { Spot, total_winding, winding }

pub fn outline_on_grid(nib: Nib, poses: [Pose], tolerance: F64, grid: Grid) -> List<List<Node>> {
  require poses.size >= 2

  claim is_outline_of(result, nib, poses, tolerance, grid)
  claim every spot: Spot {
    total_winding(result, spot) == ink_after(nib, poses, tolerance, grid, spot)
  }

  claim every spot: Spot {
    every count in 1..=poses.size {
      total_winding(result, spot) >= ink_after(nib, poses[..count], tolerance, grid, spot)
    }
  }

  claim every pose in poses { nib_at(nib, pose, grid).size > 0 }

  radius = nib.radius()
  var sweep = Sweep(corners_at(nib, placement_of(poses[0]), grid))
  prove sweep.corners() == nib_at(nib, poses[0], grid)
  prove every spot: Spot {
    stays_near(sweep.ink(spot), spot, nib, poses, tolerance, grid)
      and if is_missed(spot, nib, poses, grid) { sweep.ink(spot) == 0 }
  } by {
    start_is_in_first_step(
      nib,
      poses[0],
      poses[1],
      step_count(nib, poses[0], poses[1], tolerance),
      grid,
      spot,
    )
  }

  for index in 1..poses.size {
    invariant identical(sweep_after(nib, poses[..index], tolerance, grid), some(sweep))
    invariant every spot: Spot {
      every count in 1..=index {
        sweep.ink(spot) >= ink_after(nib, poses[..count], tolerance, grid, spot)
      }
    }

    invariant sweep.corners() == nib_at(nib, poses[index - 1], grid)
    invariant every pose in poses[..index] { nib_at(nib, pose, grid).size > 0 }
    invariant sweep.corners().size == nib.corners.size
    invariant every spot: Spot {
      includes_nib(sweep.ink(spot), spot, nib, poses[..index], tolerance, grid)
    }

    invariant every spot: Spot {
      stays_near(sweep.ink(spot), spot, nib, poses, tolerance, grid)
    }

    invariant if is_fixed(poses) { sweep.is_whole() }
    invariant every spot: Spot {
      if is_fixed(poses) and is_missed(spot, nib, poses, grid) { sweep.ink(spot) == 0 }
    }

    invariant every spot: Spot {
      every done in 1..index {
        if is_fixed(poses) {
          covers_slide(
            sweep.ink(spot),
            spot,
            nib_at(nib, poses[done - 1], grid),
            nib_at(nib, poses[done], grid),
          )
        }
      }
    }

    (from, to) = (poses[index - 1], poses[index])
    count = steps_between(from, to, radius, tolerance) else panic("the steps have been counted")
    follow(edit sweep, nib, from, to, count, grid)
  }

  sweep.finish()
}

// Moves the nib from one pose to the next, in `count` steps.
fn follow(edit sweep: Sweep, nib: Nib, from: Pose, to: Pose, count: Int, grid: Grid) {
  proved require count >= 1,
    sweep.corners() == nib_at(nib, from, grid),
    sweep.corners().size == nib.corners.size

  claim sweep.corners() == nib_at(nib, to, grid) and sweep.corners().size == nib.corners.size
  claim every spot: Spot { sweep.ink(spot) >= (old sweep).ink(spot) }
  claim every spot: Spot {
    covers_move(sweep.ink(spot), spot, nib, from, to, count, grid)
  }

  claim every spot: Spot {
    if is_far_from_move(spot, nib, from, to, count, grid) {
      sweep.ink(spot) == (old sweep).ink(spot)
    }
  }

  spec slides = is_same_hold(from, to) and count == 1 and (old sweep).is_whole()
  claim if slides { sweep.is_whole() }
  claim every spot: Spot {
    if slides {
      covers_slide(sweep.ink(spot), spot, nib_at(nib, from, grid), nib_at(nib, to, grid))
    }
  }

  claim every spot: Spot {
    if slides and is_outside(nib_at(nib, from, grid), nib_at(nib, to, grid), spot) {
      sweep.ink(spot) == (old sweep).ink(spot)
    }
  }

  for step in 1..count {
    invariant if step == 1 { identical(sweep, old sweep) }
    invariant sweep.corners() == nib_after(nib, from, to, step - 1, count, grid)
    invariant sweep.corners().size == nib.corners.size
    invariant every spot: Spot { sweep.ink(spot) >= (old sweep).ink(spot) }
    invariant every spot: Spot {
      every done in 0..step {
        sweep.ink(spot) >= winding(nib_after(nib, from, to, done, count, grid), spot)
      }
    }

    invariant every spot: Spot {
      if is_far_from_move(spot, nib, from, to, count, grid) {
        sweep.ink(spot) == (old sweep).ink(spot)
      }
    }

    sweep.move_to(corners_at(nib, placement_between(from, to, F64(step) / F64(count)), grid))
    prove sweep.corners() == nib_after(nib, from, to, step, count, grid)
  }

  prove sweep.corners() == nib_after(nib, from, to, count - 1, count, grid)
  corners = corners_at(nib, placement_of(to), grid)
  prove corners == nib_at(nib, to, grid) and corners == nib_after(nib, from, to, count, count, grid)
  prove if slides { is_shifted(sweep.corners(), corners) } by {
    same_hold_same_shape(nib, from, to, grid)
  }

  sweep.move_to(corners)
}

// The position and the shape are rounded apart, so a fixed nib is the same polygon everywhere.
pub fn corners_at(nib: Nib, placement: Placement, grid: Grid) -> List<Node> {
  position = grid.nearest(placement.position)
  nib.corners.map(corner => {
    position.plus(grid.nearest((corner * placement.scale).rotate(placement.heading)))
  })
}
