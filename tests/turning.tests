// Compares strokes that move, turn and change size with the true mark.

import math { tau }
import random { Rng }
import vectors { vec2 }
import ../penstroke { Nib, Point, Pose, outline }
import ./figures { uneven_ellipse, winding_at }
import ./model { buries, corners_between, distance_to_border, passes_within }

fn between(edit rng: Rng, low: F64, high: F64) -> F64 { low + (high - low) * rng.float() }

// Its corners are on an ellipse, which may be very thin, and needn't be around the origin.
fn random_nib(edit rng: Rng) -> Nib {
  count = rng.between(3, 6)
  thickness = [0.01, 0.5, 5.0][rng.below(3)]
  center = vec2(between(edit rng, -6.0, 6.0), between(edit rng, -6.0, 6.0)) * F64(rng.below(2))
  Nib(uneven_ellipse(edit rng, count, 5.0, thickness, jitter: 0.8).map(corner => center + corner))
}

// Each part of the pose changes by nothing, a little or a lot, so that any of them can dominate.
fn random_poses(edit rng: Rng) -> List<Pose> {
  var pose = Pose { x: 0.0, y: 0.0, angle: between(edit rng, 0.0, tau) }
  var poses: List<Pose> = [pose]
  for _ in 0..rng.between(1, 4) {
    stride = [0.0, 1.0, 6.0, 40.0][rng.below(4)]
    pose.x += between(edit rng, -stride, stride)
    pose.y += between(edit rng, -stride, stride)
    pose.angle += between(edit rng, -1.0, 1.0) * [0.0, 0.1, 1.0, 7.0][rng.below(4)]

    // A nib that stays at no size leaves no mark to compare with, so it always grows again.
    if pose.scale == 0.0 or rng.chance(0.3) {
      pose.scale = between(edit rng, 0.1, 3.0)
    } else if rng.chance(0.2) {
      pose.scale = 0.0
    }

    poses.push(pose)
  }

  poses
}

// A stroke, and the tolerance that it's drawn to.
data Trial { nib: Nib, poses: List<Pose>, tolerance: F64 }

fn random_trial(edit rng: Rng) -> Trial {
  tolerance = [0.02, 0.2, 2.0, 20.0][rng.below(4)]
  Trial { nib: random_nib(edit rng), poses: random_poses(edit rng), tolerance }
}

fn Trial.contours(self) -> List<List<Point>> { outline(@nib, @poses, @tolerance) }

fn Trial.is_near(self, spot: Point) -> Bool {
  List
    .filled_by(@poses.size - 1, index => index)
    .any(index => passes_within(@nib.corners, @poses[index], @poses[index + 1], spot, @tolerance))
}

fn spot_on_border(edit rng: Rng, polygon: [Point]) -> Point {
  index = rng.below(polygon.size)
  along = if rng.chance(0.25) { 0.0 } else { rng.float() }
  polygon[index].mix(polygon[(index + 1) % polygon.size], along)
}

// A spot that the nib's border passes over at some moment.
fn Trial.touched_spot(self, edit rng: Rng) -> Point {
  index = rng.below(@poses.size - 1)
  corners = corners_between(@nib.corners, @poses[index], @poses[index + 1], rng.float())
  spot_on_border(edit rng, corners)
}

fn Trial.nearby_spot(self, edit rng: Rng) -> Point {
  @touched_spot(edit rng) + vec2(rng.normal(), rng.normal()) * (2.0 * @tolerance)
}

fn Trial.has_ink_near(self, contours: [List<Point>], spot: Point) -> Bool {
  winding_at(contours, spot) > 0
    or contours.any(contour => distance_to_border(contour, spot) <= @tolerance)
}

test "no part of the true mark is farther than the tolerance from ink" (seed: u64) {
  var rng = random.new(seed)
  trial = random_trial(edit rng)
  contours = trial.contours()
  for _ in 0..200 {
    expect trial.has_ink_near(contours, trial.touched_spot(edit rng))
  }
}

// Returns spots in each blank stretch of a line. It cuts the line wherever the outline crosses it,
// so it finds cracks that are far too thin for a random spot to land in.
fn blanks_along(contours: [List<Point>], start: Point, end: Point) -> List<Point> {
  var cuts: List<F64> = [0.0, 1.0], blanks = List<Point>()
  for contour in contours {
    for index, from in contour {
      edge = contour[(index + 1) % contour.size] - from
      on_line = (from - start).cross(edge) / (end - start).cross(edge)
      on_edge = (from - start).cross(end - start) / (end - start).cross(edge)
      if 0.0 < on_line < 1.0 and 0.0 <= on_edge <= 1.0 { cuts.push(on_line) }
    }
  }

  cuts.sort()
  for index in 1..cuts.size {
    (near, far) = (start.mix(end, cuts[index - 1]), start.mix(end, cuts[index]))

    // In less room than this, floats can't tell which side of an edge a spot is on.
    if (far - near).length() < 1e-11 { continue }
    spots = [0.05, 0.5, 0.95].map(share => near.mix(far, share))
    if winding_at(contours, spots[1]) == 0 { blanks.append(spots) }
  }

  blanks
}

fn Trial.is_cracked_along(self, contours: [List<Point>], start: Point, end: Point) -> Bool {
  blanks_along(contours, start, end).any(spot => {
    any index in 1..@poses.size {
      buries(@nib.corners, @poses[index - 1], @poses[index], spot, @tolerance)
    }
  })
}

test "nothing is blank that's deeper than the tolerance inside the true mark" (seed: u64) {
  var rng = random.new(seed)
  trial = random_trial(edit rng)
  contours = trial.contours()
  for _ in 0..20 {
    (start, end) = (trial.nearby_spot(edit rng), trial.nearby_spot(edit rng))
    expect not trial.is_cracked_along(contours, start, end)
  }
}

test "a hairline crack is noticed, even if the nib is thinner than the tolerance" {
  half = 1e-9
  nib = Nib([vec2(-half, -5.0), vec2(half, -5.0), vec2(half, 5.0), vec2(-half, 5.0)])
  poses = [0.0, 0.4, 0.4 + 1e-9, 1.0].map(time => Pose { x: 40.0 * time, y: 0.0, angle: time })
  trial = Trial { nib, poses: [poses[0], poses[3]], tolerance: 0.2 }
  cracked = outline(nib, poses[..2], 0.2) + outline(nib, poses[2..], 0.2)
  expect trial.is_cracked_along(cracked, vec2(-1.0, 0.3), vec2(41.0, 0.1))
  expect not trial.is_cracked_along(trial.contours(), vec2(-1.0, 0.3), vec2(41.0, 0.1))
}

test "no ink is farther than the tolerance from the true mark" (seed: u64) {
  var rng = random.new(seed)
  trial = random_trial(edit rng)
  contours = trial.contours()
  for _ in 0..100 {
    contour = contours[rng.below(contours.size)]
    expect trial.is_near(spot_on_border(edit rng, contour))
    spot = trial.nearby_spot(edit rng)
    expect winding_at(contours, spot) == 0 or trial.is_near(spot)
  }
}

// In each move, one side turns about a point on it, and slides along its old line or its new
// one. So its two places often just touch, which a random move would never bring about.
fn skating_trial(edit rng: Rng) -> Trial {
  nib = random_nib(edit rng)
  (turn_size, stride) = ([0.001, 0.003, 0.1][rng.below(3)], [0.5, 1.0, 2.0, 20.0][rng.below(4)])
  var poses: List<Pose> = [Pose { x: 0.0, y: 0.0, angle: between(edit rng, 0.0, tau) }]
  side = rng.below(nib.corners.size)
  for index in 0..rng.between(2, 4) {
    pose = poses[index]
    corners = corners_between(nib.corners, pose, pose, 0.0)
    (from, to) = (corners[side], corners[(side + 1) % corners.size])
    turn = turn_size * [-1.0, -0.01, 0.01, 1.0][rng.below(4)]
    rotation = vec2(turn.cos(), turn.sin())
    center = from.mix(to, [0.0, 1.0, rng.float()][rng.below(3)])
    slide = (to - from) * ([-1.0, 1.0][rng.below(2)] * stride / (to - from).length())
    position = center
      + (vec2(pose.x, pose.y) - center).rotate(rotation)
      + [slide, slide.rotate(rotation)][rng.below(2)]
    poses.push(Pose { x: position.x, y: position.y, angle: pose.angle + turn })
  }

  // Errors are largest where a move only just fits in one step.
  Trial { nib, poses, tolerance: turn_size * stride * between(edit rng, 0.5, 0.6) }
}

test "the tolerance holds even where a side just touches its last place" (seed: u64) {
  var rng = random.new(seed)
  for _ in 0..20 {
    trial = skating_trial(edit rng)
    contours = trial.contours()
    for _ in 0..100 {
      expect trial.is_near(spot_on_border(edit rng, contours[rng.below(contours.size)]))
      expect trial.has_ink_near(contours, trial.touched_spot(edit rng))
    }
  }
}

test "the ink includes the nib at every pose, however coarse the tolerance" (seed: u64) {
  var rng = random.new(seed)
  trial = random_trial(edit rng)
  contours = trial.contours()
  for pose in trial.poses.filter(pose => pose.scale > 0.0) {
    corners = corners_between(trial.nib.corners, pose, pose, 0.0)
    inside = (corners[0] + corners[1] + corners[2]) / 3.0
    for _ in 0..30 {
      spot = spot_on_border(edit rng, corners).mix(inside, [1e-6, 0.5][rng.below(2)])
      expect winding_at(contours, spot) > 0
    }
  }
}

test "going back over a stroke and then along it again cuts no hole" (seed: u64) {
  var rng = random.new(seed)
  trial = random_trial(edit rng)
  once = trial.contours()
  poses = trial.poses + trial.poses.reversed() + trial.poses
  retraced = Trial { ..trial, poses }.contours()
  for _ in 0..100 {
    spot = trial.nearby_spot(edit rng)
    expect winding_at(retraced, spot) >= winding_at(once, spot) >= 0
  }
}

test "a stroke of any size, in any place, gives finite contours or a refusal" (seed: u64) {
  var rng = random.new(seed)
  trial = random_trial(edit rng)
  sizes = [1e-322, 1e-310, 1e-160, 1e-15, 1.0, 1e13, 1e15, 1e160, 1e305, 1e307]
  size = sizes[rng.below(sizes.size)]
  nib_size = [size, sizes[rng.below(sizes.size)]][rng.below(2)]
  shift = size * [0.0, 1e10, 1e15, -1e17][rng.below(4)]

  // At the smallest sizes, rounding spoils some nibs.
  nib = Nib(trial.nib.corners.map(corner => corner * nib_size)) catch _ { return }
  poses = trial.poses.map(pose => Pose {
    x: pose.x * size + shift,
    y: pose.y * size,
    angle: pose.angle,
    scale: pose.scale * [1.0, size / nib_size][rng.below(2)],
  })

  tolerance = max(max(size, nib_size) * trial.tolerance, shift.abs() * 1e-12)
  contours = outline(nib, poses, tolerance, max_steps: 2000) catch _ { return }
  expect contours.all(contour => contour.size >= 3 and contour.all(corner => corner.is_finite()))
}

fn Trial.reach(self) -> F64 {
  var reach = 0.0
  for pose in @poses {
    for corner in @nib.corners {
      reach = max(reach, max(pose.x.abs(), pose.y.abs()) + pose.scale * corner.length())
    }
  }

  reach
}

test "a change of units changes nothing else, until the stroke is too large" (seed: u64) {
  var rng = random.new(seed)
  trial = random_trial(edit rng)
  for exponent in [rng.between(-900, 0), rng.between(0, 60), rng.between(0, 900)] {
    factor = 1.0.ldexp(exponent)
    nib = Nib(trial.nib.corners.map(corner => corner * factor))
    poses = trial.poses.map(pose => Pose { ..pose, x: pose.x * factor, y: pose.y * factor })
    if trial.reach() * factor >= 1.0.ldexp(52) {
      expect outline(nib, poses, trial.tolerance * factor) fails :too_large
    } else {
      expect outline(nib, poses, trial.tolerance * factor)
        == trial.contours().map(contour => contour.map(corner => corner * factor))
    }
  }
}
