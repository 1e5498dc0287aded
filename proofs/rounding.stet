part of mark

// The nib on the grid is near `nib.at(pose)`. Each bound allows for the worst of every rounding.

pub proof fn nib_is_rounded(nib: Nib, pose: Pose, grid: Grid) {
  require nib_at(nib, pose, grid).size > 0

  claim is_rounded(nib_at(nib, pose, grid), nib.at(pose), grid)

  nodes = nib_at(nib, pose, grid)
  prove nodes == corners_at(nib, placement_of(pose), grid)
  prove every index in 0..nodes.size {
    is_near(nodes[index].x, nib.at(pose)[index].x, grid.spacing)
      and is_near(nodes[index].y, nib.at(pose)[index].y, grid.spacing)
  } by {
    offset = (nib.corners[index] * pose.scale).rotate(placement_of(pose).heading)
    position = placement_of(pose).position
    sum_is_near(
      nodes[index].x,
      grid.nearest(offset).x,
      grid.nearest(position).x,
      offset.x,
      pose.x,
      grid.spacing,
    )
    sum_is_near(
      nodes[index].y,
      grid.nearest(offset).y,
      grid.nearest(position).y,
      offset.y,
      pose.y,
      grid.spacing,
    )
  }
}

proof fn sum_is_near(
  sum: Coordinate,
  rounded_a: Coordinate,
  rounded_b: Coordinate,
  a: F64,
  b: F64,
  spacing: F64,
) {
  require sum == rounded_a + rounded_b
  require F64(rounded_a) == (a / spacing).round(), F64(rounded_b) == (b / spacing).round()

  claim is_near(sum, a + b, spacing)

  if 1e-30 <= spacing <= 1e30 {
    rounded_value_is_in_range(rounded_a, a, spacing)
    rounded_value_is_in_range(rounded_b, b, spacing)
    rounded_sum_is_near(sum, rounded_a, rounded_b, a / spacing, b / spacing)
    quotients_nearly_add(a, b, spacing)
    errors_add(F64(sum), a / spacing + b / spacing, (a + b) / spacing)
  }
}

proof fn rounded_value_is_in_range(rounded: Coordinate, value: F64, spacing: F64) {
  require 1e-30 <= spacing <= 1e30, F64(rounded) == (value / spacing).round()

  claim value.abs() <= 9.1e15 * spacing

  prove value.abs() <= 1e47
}

proof fn rounded_sum_is_near(
  sum: Coordinate,
  rounded_a: Coordinate,
  rounded_b: Coordinate,
  a: F64,
  b: F64,
) {
  require sum == rounded_a + rounded_b, F64(rounded_a) == a.round(), F64(rounded_b) == b.round()

  claim (F64(sum) - (a + b)).abs() <= 6.0
}

proof fn quotients_nearly_add(a: F64, b: F64, spacing: F64) {
  require 1e-30 <= spacing <= 1e30, a.abs() <= 9.1e15 * spacing, b.abs() <= 9.1e15 * spacing

  claim (a / spacing + b / spacing - (a + b) / spacing).abs() <= 10.0
  claim (a / spacing + b / spacing).abs() <= 1e17 and ((a + b) / spacing).abs() <= 1e17
}

proof fn errors_add(a: F64, b: F64, c: F64) {
  require a.abs() <= 1e17, b.abs() <= 1e17, c.abs() <= 1e17
  require (a - b).abs() <= 6.0, (b - c).abs() <= 10.0

  claim (a - c).abs() <= 17.0
}
