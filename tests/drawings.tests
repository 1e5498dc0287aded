// Compares the borders of random drawings with the rules, and with their strokes' outlines.

import math { tau }
import random { Rng }
import vectors { vec2 }
import ../penstroke { Nib, Point, Pose, Shape, Stroke, border, outline }
import ./figures { area_of, uneven_ellipse, winding_at }
import ./helpers { nib_of, square, through }
import ./model { Pair, corners_between, distance_to_border, drag_covers }
import ./tidiness { doubled_area, expect_tidy, in_halves, is_inside }

// README.md gives these limits, in grid spacings.
const rounding_limit = 3.0
const safe_width = 32.0

fn spacing_of(strokes: [Stroke]) -> F64 {
  var reach = 0.0
  for stroke in strokes.filter(one => one.poses.any(pose => pose.scale > 0.0)) {
    for pose in stroke.poses {
      for corner in stroke.nib.corners {
        reach = max(reach, max(pose.x.abs(), pose.y.abs()) + pose.scale * corner.x.hypot(corner.y))
      }
    }
  }

  max(1.0.ldexp(reach.frexp().1 - 52), 5e-324)
}

fn contours_of(shapes: [Shape]) -> List<List<Point>> {
  shapes.flat_map(shape => shape.holes + [shape.outer])
}

// Adding this to a drawing makes the spacing 1, so that rounding is large enough to see.
fn far_dot() -> Stroke {
  Stroke { nib: nib_of([(0, 0), (64, 0), (0, 64)]), poses: [Pose { x: 3e15, y: 0.0 }] }
}

const integer_nibs: List<List<Pair>> = [
  [(-1, -1), (1, -1), (1, 1), (-1, 1)],
  [(0, 0), (3, 0), (3, 2), (0, 2)],
  [(0, -2), (2, 0), (0, 2), (-2, 0)],
  [(0, 0), (4, 0), (0, 4)],
  [(0, 0), (5, 1), (1, 5)],
]

// There are so few places that sides often overlap, and corners often touch.
fn integer_drawing(edit rng: Rng) -> List<(List<Pair>, List<Pair>)> {
  (kinds, unit, size) = (rng.between(1, 5), rng.between(1, 4), rng.between(2, 4))
  List.filled_by(rng.between(1, 12), _ => {
    var place = (rng.between(-size, size) * unit, rng.between(-size, size) * unit)
    route = List.filled_by([1, 1, 2, 5][rng.below(4)], _ => {
      (x, y) = [(1, 0), (0, 1), (1, 0), (0, 1), (1, 1), (-2, 1)][rng.below(6)]
      stride = rng.between(-2, 2) * unit
      place = (place.0 + x * stride, place.1 + y * stride)
      place
    })

    (copy integer_nibs[rng.below(kinds)], route)
  })
}

fn strokes_of(drawing: [(List<Pair>, List<Pair>)]) -> List<Stroke> {
  drawing.map(((corners, route)) => through(route, nib_of(corners)))
}

test "a border whose true corners are integers is exact, even on the coarsest grid" (seed: u64) {
  var rng = random.new(seed)
  drawing = integer_drawing(edit rng)
  strokes = strokes_of(drawing)
  (fine, coarse) = (border(strokes, 0.1), border(strokes + [far_dot()], 0.1))
  expect_tidy(fine, spacing_of(strokes))
  expect_tidy(coarse, 1.0)

  // The model counts in 1024ths. These spots are on no line through two nearby integer points.
  contours = contours_of(fine)
  for _ in 0..300 {
    spot = (512 * rng.between(-40, 40) + 1, 512 * rng.between(-40, 40) + 37)
    is_covered = drawing.any(((corners, route)) => {
      polygon = corners.map(((x, y)) => (1024 * x, 1024 * y))
      any index, to in route {
        from = route[max(index - 1, 0)]
        move = (1024 * (to.0 - from.0), 1024 * (to.1 - from.1))
        drag_covers(polygon, move, (spot.0 - 1024 * from.0, spot.1 - 1024 * from.1))
      }
    })

    expect winding_at(contours, vec2(F64(spot.0), F64(spot.1)) / 1024.0)
      == if is_covered { 1 } else { 0 }
  }

  if has_integer_corners(fine) {
    expect contours.join([]).all(corner => corner.map(F64.round) == corner)
    expect coarse[..coarse.size - 1] == fine
    expect border(strokes, 0.1, unit: 1.0) == fine
  }
}

// In a small drawing, a true corner that's this near an integer is one.
fn has_integer_corners(shapes: [Shape]) -> Bool {
  contours_of(shapes).join([]).all(corner => (corner.map(F64.round) - corner).length() < 1e-9)
}

test "a border is exact if the corners that its pinholes leave are integers" (seed: u64) {
  var rng = random.new(seed)
  for _ in 0..10 {
    // This ring is clear of the rest. Its hole, whose area is about 21, has corners to be rounded.
    ring = (copy integer_nibs[0], copy [(0, 100), (10, 100), (3, 109), (0, 100)][..])
    (strokes, least) = (strokes_of(integer_drawing(edit rng) + [ring]), [40.0, 1e4][rng.below(2)])
    fine = border(strokes, 0.1, least)
    if not has_integer_corners(fine) { continue }

    expect contours_of(fine).join([]).all(corner => corner.map(F64.round) == corner)
    expect border(strokes + [far_dot()], 0.1, least, unit: [none, some(1.0)][rng.below(2)])
      == fine + border([far_dot()], 0.1)
  }
}

// The nib is at least 40 units wide. Some strokes are still, and some turn or taper to nothing.
fn random_stroke(edit rng: Rng) -> Stroke {
  (count, length) = (rng.between(4, 6), [50.0, 200.0][rng.below(2)])
  nib = Nib(uneven_ellipse(edit rng, count, length, 40.0, jitter: 0.3))
  var pose = Pose { x: 300.0 * rng.normal(), y: 300.0 * rng.normal(), angle: tau * rng.float() }
  var poses: List<Pose> = [pose]
  for _ in 0..rng.below(5) {
    stride = [0.0, 1.0, 400.0, 400.0][rng.below(4)]
    pose.x += stride * rng.normal()
    pose.y += stride * rng.normal()
    pose.angle += [0.0, 0.001, 1.0][rng.below(3)] * rng.normal()
    pose.scale = [1.0, 1.0, 1.0 + rng.float(), 0.0, 0.002 * rng.float()][rng.below(5)]
    poses.push(pose)
  }

  Stroke { nib, poses }
}

// Some strokes are all but copies of others, so that many sides run within rounding of each other.
fn random_drawing(edit rng: Rng) -> List<Stroke> {
  var strokes = List.filled_by(rng.between(1, 4), _ => random_stroke(edit rng))
  for _ in 0..rng.below(3) {
    (original, blur) = (copy strokes[rng.below(strokes.size)], [1e-13, 1.0][rng.below(2)])
    poses = original.poses.map(pose => Pose { ..pose, x: pose.x + blur * rng.normal() })
    strokes.push(Stroke { ..original, poses })
  }

  if rng.chance(0.7) { strokes.push(far_dot()) }
  strokes
}

const tolerance = 4.0

test "any drawing has tidy shapes and contours" (seed: u64) {
  var rng = random.new(seed)
  strokes = random_drawing(edit rng)
  expect_tidy(border(strokes, tolerance), spacing_of(strokes))
}

fn spot_near(edit rng: Rng, contours: [List<Point>], distance: F64) -> Point {
  contour = contours[rng.below(contours.size)]
  index = rng.below(contour.size)
  along = [0.0, rng.float()][rng.below(2)]
  contour[index].mix(contour[(index + 1) % contour.size], along)
    + vec2(rng.normal(), rng.normal()) * distance
}

test "a border encloses what the outlines fill, apart from rounding" (seed: u64) {
  var rng = random.new(seed)
  strokes = random_drawing(edit rng)
  contours = contours_of(border(strokes, tolerance))
  outlines = strokes.flat_map(stroke => outline(stroke.nib, stroke.poses, tolerance))

  // On a fine grid, this test's own floats are no better than the border's.
  limit = max(rounding_limit * spacing_of(strokes), 1e-10)
  for _ in 0..300 {
    near = if rng.chance(0.5) { contours } else { outlines }
    spot = spot_near(edit rng, near, limit * [1.0, 30.0][rng.below(2)])
    expect winding_at(contours, spot) == winding_at(outlines, spot).sign()
      or outlines.any(contour => distance_to_border(contour, spot) <= limit)
  }

  // Nor is there a crack, however thin, inside the nib at any pose.
  corners = contours.join([])
  for stroke in strokes {
    for pose in stroke.poses {
      nib = corners_between(stroke.nib.corners, pose, pose, 0.0)
      expect corners.all(
        corner => winding_at([nib], corner) == 0 or distance_to_border(nib, corner) <= limit
      )
    }
  }
}

test "strokes that lie on a broad one leave no trace, however they're rounded" (seed: u64) {
  var rng = random.new(seed)
  nib = nib_of([(-20_000, -20_000), (20_000, -20_000), (20_000, 20_000), (-20_000, 20_000)])
  broad: List<Stroke> = [Stroke { nib, poses: [Pose { x: 0.0, y: 0.0 }] }, far_dot()]
  expect border(random_drawing(edit rng) + broad, tolerance) == border(broad, tolerance)
}

test "the strokes' order, repeats and strokes with no ink change nothing" (seed: u64) {
  var rng = random.new(seed)
  strokes = if rng.chance(0.5) {
    random_drawing(edit rng)
  } else {
    strokes_of(integer_drawing(edit rng))
  }

  lifted = far_dot().poses.map(pose => Pose { ..pose, scale: 0.0 })
  var others = strokes + strokes.filter(_ => rng.chance(0.5))
  others.extend([Stroke { ..far_dot(), poses: lifted }, Stroke { ..far_dot(), poses: [] }])
  rng.shuffle(edit others)
  expect border(others, tolerance) == border(strokes, tolerance)

  unit = random_unit(edit rng)
  expect border(others, tolerance, unit: unit) == border(strokes, tolerance, unit: unit)
}

test "a least area takes away the smaller holes and what's in them, and no more" (seed: u64) {
  var rng = random.new(seed)
  strokes = strokes_of(integer_drawing(edit rng) + integer_drawing(edit rng))
  least = F64(rng.between(0, 40))
  shapes = border(strokes + [far_dot()], 0.1, least)
  may_bend = not has_integer_corners(border(strokes, 0.1, least))
  if may_bend and shapes == filled(border(strokes + [far_dot()], 0.1), least) { return }

  // Otherwise it's the true border without those holes, so nothing has been bent.
  expect shapes == filled(shapes, least)
  (truth, kept) = (border(strokes, 0.1), contours_of(shapes[..shapes.size - 1]))
  expect kept.all(contour => contours_of(truth).has(contour))
  lost = truth.flat_map(shape => shape.holes.filter(hole => not kept.has(hole)))
  for shape in truth {
    middle = shape.outer[0].mix(shape.outer[1], 0.437)
    expect kept.has(shape.outer) == lost.all(hole => winding_at([hole], middle) == 0)
  }

  for hole in lost {
    is_island =
      lost.any(other => other != hole and winding_at([other], hole[0].mix(hole[1], 0.437)) != 0)
    expect is_island or min(-area_of(hole), -area_of(hole.map(nearest_node))) < least
  }
}

fn nearest_node(corner: Point) -> Point { corner.map(value => (value + 0.5 + 1e-9).floor()) }

// Fills the holes of an integer border that enclose less than `least`.
fn filled(shapes: [Shape], least: F64) -> List<Shape> {
  var expected = List<Shape>()
  pinholes = shapes
    .flat_map(shape => copy shape.holes)
    .filter(hole => F64(Int(-doubled_area(in_halves(hole, 1.0)))) < 8.0 * least)

  for shape in shapes {
    outer = in_halves(shape.outer, 1.0)
    if pinholes.any(hole => is_inside(outer, in_halves(hole, 1.0))) { continue }
    expected.push(Shape { ..shape, holes: shape.holes.filter(hole => not pinholes.has(hole)) })
  }

  expected
}

test "a thin stroke has ink or is refused, and only if it's about as thin as rounding" (seed: u64) {
  var rng = random.new(seed)
  for _ in 0..30 {
    // It's a triangle, whose least width is its height.
    width = [2.0, 40.0][rng.below(2)] * (0.01 + rng.float())
    length = width * [1.2, 50.0][rng.below(2)]
    center = vec2(rng.normal(), rng.normal()) * [0.0, 1e6][rng.below(2)]
    corners = [vec2(0.0, 0.0), vec2(length, 0.0), vec2(length / 2.0, width)]
    nib = Nib(corners.map(corner => corner + center))
    start = Pose { x: rng.normal(), y: rng.normal(), angle: tau * rng.float() }
    poses: List<Pose> = [start, Pose { ..start, x: start.x + F64(rng.below(2)) * rng.normal() }]
    strokes = [far_dot(), Stroke { nib, poses }]
    shapes = border(strokes, 0.1) catch refusal {
      expect refusal == :nib_too_thin(1) and width < safe_width
      continue
    }

    expect shapes.size >= 2
  }
}

test "a drawing of any size, in any place, gives a tidy border or a refusal" (seed: u64) {
  var rng = random.new(seed)
  sizes = [5e-324, 1e-320, 1e-310, 1e-160, 1e-12, 1.0, 1e11, 2e12, 1e160]
  (size, shift) = (sizes[rng.below(sizes.size)], [0.0, 0.0, 1e12, -1e16][rng.below(4)])
  strokes = List.filled_by(rng.between(1, 3), _ => {
    (stroke, unit) = (random_stroke(edit rng), size * [1.0, 1.0, 1e-5, 1e-15][rng.below(4)])
    poses = stroke.poses.map(pose => Pose {
      ..pose,
      x: pose.x * unit + shift * size,
      y: pose.y * unit,
      scale: pose.scale * unit,
    })

    Stroke { ..stroke, poses }
  })

  least = [0.0, 5e-324, 1.0, F64.max_value()][rng.below(4)]
  slack = size * [tolerance, 1e4][rng.below(2)]
  shapes = border(strokes, slack, least) catch _ { return }
  expect_tidy(shapes, spacing_of(strokes))

  unit = max(size * 10.0.pow(24.0 * rng.float() - 20.0), 5e-324)
  in_units = border(strokes, slack, least, unit: unit) catch refusal {
    expect refusal == :unit_too_fine(spacing_of(strokes)) and unit < spacing_of(strokes)
    return
  }

  expect_tidy(in_units, 1.0)
}

test "any numbers give a border or a refusal" (routes: List<List<Pose>>, size: F64, least: F64) {
  strokes = routes.map(poses => Stroke { nib: nib_of(integer_nibs[4]), poses })
  shapes = border(strokes, size, least, max_steps: 200) catch _ { return }
  expect contours_of(shapes).all(contour => contour.all(corner => corner.is_finite()))
}

// It's never too fine, even with `far_dot`. Small whole ones make many halves.
fn random_unit(edit rng: Rng) -> F64 {
  [F64(rng.between(1, 4)), 1.0 + rng.float(), 300.0.pow(rng.float())][rng.below(3)]
}

// Either kind of drawing, with a unit that's anything from far finer than its nibs to coarser.
fn drawing_with_unit(edit rng: Rng) -> (List<Stroke>, F64) {
  if rng.chance(0.5) { return (random_drawing(edit rng), random_unit(edit rng)) }
  strokes = strokes_of(integer_drawing(edit rng) + integer_drawing(edit rng))
  (strokes, [0.025, 0.1, 0.5, 1.0, 2.0, 3.0, 0.01 + 3.0 * rng.float()][rng.below(7)])
}

// The far dot is left out, since a float can't hold its corners in units.
fn near_contours(shapes: [Shape], unit: F64) -> List<List<Point>> {
  contours_of(shapes)
    .filter(contour => contour[0].x < 1e9)
    .map(contour => contour.map(corner => corner / unit))
}

test "a border in units is tidy, and its corners are rounded from those without" (seed: u64) {
  var rng = random.new(seed)
  (strokes, unit) = drawing_with_unit(edit rng)
  shapes = border(strokes, tolerance, unit: unit)
  expect_tidy(shapes, 1.0)

  // Dividing by a whole unit gives a half exactly. Any other may be a hair off.
  doubt = if unit == unit.round() { 0.0 } else { 1e-9 }
  originals = near_contours(border(strokes, tolerance), unit).join([])
  for corner in near_contours(shapes, 1.0).join([]) {
    expect originals.any(original => {
      moves = [corner.x - original.x, corner.y - original.y]
      moves.all(move => -0.5 - doubt <= move <= 0.5 + doubt and (doubt > 0.0 or move != -0.5))
    })
  }
}

test "a unit changes the ink only within 0.71 of itself of the border" (seed: u64) {
  var rng = random.new(seed)
  (strokes, unit) = drawing_with_unit(edit rng)
  before = near_contours(border(strokes, tolerance), unit)
  after = near_contours(border(strokes, tolerance, unit: unit), 1.0)
  for _ in 0..300 {
    near = if after.is_empty() or rng.chance(0.5) { before } else { after }
    spot = spot_near(edit rng, near, [1.0, 30.0][rng.below(2)])
    expect winding_at(after, spot) == winding_at(before, spot)
      or before.any(contour => distance_to_border(contour, spot) <= 0.71)
  }
}

test "a unit loses no ink that's over 0.71 of itself inside the border, with any least area" (
  seed: u64,
) {
  var rng = random.new(seed)
  (drawn, unit) = drawing_with_unit(edit rng)

  // Rounding may wipe out the walls of this frame, or enlarge its hole.
  (size, wall) = (unit * (3.0 + 9.0 * rng.float()), unit * rng.float() + 40.0 * spacing_of(drawn))
  route = [(0.0, 0.0), (size, 0.0), (size, size), (0.0, size), (0.0, 0.0)]
  frame = Stroke { nib: square(), poses: route.map(((x, y)) => Pose { x, y, scale: wall }) }

  (strokes, least) = (drawn + [frame], size * size * 2.0 * rng.float())
  before = near_contours(border(strokes, tolerance, least), unit)
  after = near_contours(border(strokes, tolerance, least, unit: unit), 1.0)
  for _ in 0..300 {
    spot = spot_near(edit rng, before, [1.0, 5.0][rng.below(2)])
    expect winding_at(after, spot) >= winding_at(before, spot)
      or before.any(contour => distance_to_border(contour, spot) <= 0.71)
  }
}

test "with a unit, a least area takes away the holes that come back smaller" (seed: u64) {
  var rng = random.new(seed)
  strokes = strokes_of(integer_drawing(edit rng) + integer_drawing(edit rng))
  (unit, least) = ([0.25, 0.75, 1.0, 1.5, 2.0][rng.below(5)], F64(rng.between(0, 40)))
  without = border(strokes, 0.1, least)
  is_whole = contours_of(without).join([]).all(corner => corner.map(F64.round) == corner)
  shapes = border(strokes, 0.1, least, unit: unit)
  expect_tidy(shapes, 1.0)
  expect shapes == filled(shapes, least / (unit * unit))
  if unit == 1.0 and is_whole { expect shapes == without }

  // If nothing is filled before rounding, those are all that it takes away.
  if without == border(strokes, 0.1) {
    expect shapes == filled(border(strokes, 0.1, unit: unit), least / (unit * unit))
  }

  // Either way, deep blank is only inked if it's in a hole that rounds to less than the least.
  (before, after) = (near_contours(without, unit), near_contours(shapes, 1.0))
  small = near_contours(filled(border(strokes, 0.1, unit: unit), least / (unit * unit)), 1.0)
  for _ in 0..100 {
    spot = spot_near(edit rng, before, 2.0)
    expect winding_at(after, spot) <= max(winding_at(before, spot), winding_at(small, spot))
      or before.any(contour => distance_to_border(contour, spot) <= 0.71)
  }
}

test "any unit gives whole numbers, unless it's senseless or too fine" (seed: u64, unit: F64) {
  var rng = random.new(seed)
  strokes = strokes_of(integer_drawing(edit rng))
  shapes = border(strokes, 0.1, unit: unit) catch refusal {
    if not (unit > 0.0 and unit.is_finite()) {
      expect refusal == :invalid_unit
    } else {
      expect refusal is :unit_too_fine(_) and unit < spacing_of(strokes)
    }

    return
  }

  expect unit.is_finite() and unit >= spacing_of(strokes)
  expect_tidy(shapes, 1.0)
}
