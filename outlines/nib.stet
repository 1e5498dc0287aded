// The pen's tip, and the poses that it can take.

import math { pi }
import vectors { vec2 }
import ../geometry/grid { Grid, Node, Point, off_the_grid, reach_limit }
import ./convex {
  distinct_indexes, is_clearly_convex, is_convex, is_flat, keeps_every_corner, rounding_slack,
}

// Where the nib is and how it's held. The nib is scaled and turned about its own (0, 0), which is
// then put at (x, y). The angle is in radians, from the x axis toward the y axis.
pub data Pose { x: F64, y: F64, angle: F64 = 0.0, scale: F64 = 1.0 }

// A convex polygon. Its corners run counterclockwise when y points up.
pub type Nib {
  pub readonly corners: List<Point>,
  is_huge: Bool,  // Whether it was given a coordinate of `reach_limit` or more.
} where corners.size >= 3

Nib is Equal

pub type NibError =
  | corner_not_finite(Int)  // This holds the corner's index.
  | no_area
  | not_convex

NibError is Shown {
  fn text(self) -> Text {
    match self {
      :corner_not_finite(index) => "the nib's corner {index} isn't finite"
      :no_area => "the nib has no area"
      :not_convex => "the nib isn't convex"
    }
  }
}

// Makes a nib from the corners of a convex polygon, listed in either direction. A corner that
// repeats the one before it is dropped, as is a last corner that repeats the first.
pub fn Nib.new(corners: [Point]) -> Nib fails NibError {
  claim never panics except [off_the_grid]
  claim terminates

  // A convex polygon is accepted in either direction, and all of it is kept, counterclockwise.
  spec is_finite = corners.all(corner => corner.is_finite())
  claim if not is_finite { fails }
  claim if is_finite and is_clearly_convex(nodes_of(corners), slack_for(corners)) {
    succeeds and identical(result.corners, corners)
  }

  claim if is_finite and is_clearly_convex(nodes_of(corners).reversed(), slack_for(corners)) {
    succeeds and identical(result.corners, corners[..1] + corners[1..].reversed())
  }

  if corners.find_where(corner => not corner.is_finite()) is some(index) {
    fail :corner_not_finite(index)
  }

  (nodes, slack) = (nodes_of(corners), slack_for(corners))
  spec is_good = is_clearly_convex(nodes, slack) or is_clearly_convex(nodes.reversed(), slack)
  distinct = distinct_indexes(nodes, slack)
  var kept = distinct.map(index => corners[index]), shape = distinct.map(index => nodes[index])
  prove if is_good {
    shape == nodes and identical(kept, corners) and not is_flat(nodes, slack)
  } by {
    keeps_every_corner(nodes, slack)
  }

  if kept.size < 3 or is_flat(shape, slack) { fail :no_area }
  is_huge = corners.any(corner => corner.max_abs_component() >= reach_limit)
  if is_convex(shape, slack) { return Nib { corners: kept, is_huge } }

  shape.reverse()
  if not is_convex(shape, slack) { fail :not_convex }
  kept[1..].reverse()
  Nib { corners: kept, is_huge }
}

fn nodes_of(corners: [Point]) -> List<Node> {
  grid = grid_around(corners)
  corners.map(corner => grid.nearest(corner))
}

fn grid_around(corners: [Point]) -> Grid {
  Grid.covering(corners.map(corner => corner.max_abs_component()).max() else 0.0)
}

// How far rounding may have moved a corner, in grid spacings. Without this allowance, a corner
// that's meant to be on a straight side could be refused as a dent. Integers need none.
fn slack_for(corners: [Point]) -> u8 {
  are_integers = corners.all(corner => corner.map(F64.round) == corner)
  if are_integers and grid_around(corners).spacing <= 1.0 { 0 } else { rounding_slack }
}

// The distance from the nib's origin to its farthest corner.
pub fn Nib.radius(self) -> F64 {
  radius = @corners.map(corner => corner.x.hypot(corner.y)).max() else panic("a nib has corners")

  // A huge corner may have been dropped as a repeat of one that's just within the limit. A stroke
  // still has to be refused for it, since the outline would lack that corner.
  if @is_huge { max(radius, reach_limit) } else { radius }
}

// The nib is at least this wide in every direction, since it's no longer than twice its radius.
pub fn Nib.thickness(self) -> F64 {
  radius = @radius()
  spokes = @corners.map(corner => corner / radius - @corners[0] / radius)
  var area = 0.0
  for index in 1..spokes.size { area += spokes[index - 1].cross(spokes[index]) / 2.0 }
  area / 2.0 * radius
}

// Returns the nib's corners in a pose.
pub fn Nib.at(self, pose: Pose) -> List<Point> {
  claim never panics

  heading = direction(pose.angle)
  @corners.map(corner => (corner * pose.scale).rotate(heading) + vec2(pose.x, pose.y))
}

// Returns the unit vector at an angle. No float is exactly a quarter turn, so a multiple of the
// nearest one is taken for it, which keeps an integer nib's corners on integers.
pub fn direction(angle: F64) -> Point {
  quarters = (angle / (pi / 2.0)).round()
  if quarters * (pi / 2.0) != angle { return vec2(angle.cos_full_range(), angle.sin_full_range()) }

  quadrant = quarters.floor_mod(4.0)
  if quadrant == 0.0 { return vec2(1.0, 0.0) }
  if quadrant == 1.0 { return vec2(0.0, 1.0) }
  if quadrant == 2.0 { vec2(-1.0, 0.0) } else { vec2(0.0, -1.0) }
}
