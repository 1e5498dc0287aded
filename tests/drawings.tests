// Compares the borders of random drawings with the rules, and with their strokes' outlines.

import math { tau }
import random { Rng }
import vectors { vec2 }
import ../penstroke { Nib, Point, Pose, Shape, Stroke, border, outline }
import ./figures { area_of, winding_at }
import ./generators {
  contours_of, far_dot, has_integer_corners, integer_drawing, integer_nibs, random_drawing,
  random_stroke, random_unit, spacing_of, spot_near, strokes_of, tolerance,
}
import ./helpers { nib_of }
import ./model { corners_between, distance_to_border, drag_covers }
import ./tidiness { expect_tidy, filled }

// README.md gives these limits, in grid spacings.
const rounding_limit = 3.0
const safe_width = 32.0

fn nearest_node(corner: Point) -> Point { corner.map(value => (value + 0.5 + 1e-9).floor()) }

// `leaves_integers` is whether the true corners are all integers once the pinholes are filled.
fn drawing_with_least_area(edit rng: Rng, leaves_integers: Bool) -> (List<Stroke>, F64) {
  loop {
    strokes = strokes_of(integer_drawing(edit rng) + integer_drawing(edit rng))
    least = F64(rng.between(0, 40))
    if has_integer_corners(border(strokes, 0.1, least)) == leaves_integers {
      return (strokes, least)
    }
  }
}

// Whether the shapes are the strokes' true border, unbent, without just the pinholes and what's in
// them. The last shape is the far dot's.
fn is_true_border_filled(shapes: [Shape], strokes: [Stroke], least: F64) -> Bool {
  (truth, kept) = (border(strokes, 0.1), contours_of(shapes[..shapes.size - 1]))
  lost = truth.flat_map(shape => shape.holes.filter(hole => not kept.has(hole)))
  shapes == filled(shapes, least)
    and kept.all(contour => contours_of(truth).has(contour))
    and truth.all(shape => kept.has(shape.outer) != is_in_any(shape.outer, lost))
    and lost.all(hole => {
      is_in_any(hole, lost.filter(other => other != hole))
        or min(-area_of(hole), -area_of(hole.map(nearest_node))) < least
    })
}

fn is_in_any(contour: [Point], holes: [List<Point>]) -> Bool {
  spot = contour[0].mix(contour[1], 0.437)
  holes.any(hole => winding_at([hole], spot) != 0)
}

test "a border whose true corners are integers is exact, even on the coarsest grid" (seed: u64) {
  var rng = random.new(seed)
  drawing = integer_drawing(edit rng)
  strokes = strokes_of(drawing)
  (fine, coarse) = (border(strokes, 0.1), border(strokes + [far_dot()], 0.1))
  expect_tidy(fine, spacing_of(strokes))
  expect_tidy(coarse, 1.0)

  // The model counts in 1024ths. These spots are on no line through two nearby integer points.
  contours = contours_of(fine)
  for _ in 0..300 {
    spot = (512 * rng.between(-40, 40) + 1, 512 * rng.between(-40, 40) + 37)
    is_covered = drawing.any(((corners, route)) => {
      polygon = corners.map(((x, y)) => (1024 * x, 1024 * y))
      any index, to in route {
        from = route[max(index - 1, 0)]
        move = (1024 * (to.0 - from.0), 1024 * (to.1 - from.1))
        drag_covers(polygon, move, (spot.0 - 1024 * from.0, spot.1 - 1024 * from.1))
      }
    })

    expect winding_at(contours, vec2(F64(spot.0), F64(spot.1)) / 1024.0)
      == if is_covered { 1 } else { 0 }
  }

  if has_integer_corners(fine) {
    expect contours.join([]).all(corner => corner.map(F64.round) == corner)
    expect coarse[..coarse.size - 1] == fine
    expect border(strokes, 0.1, unit: 1.0) == fine
  }
}

test "a border is exact if the corners that its pinholes leave are integers" (seed: u64) {
  var rng = random.new(seed)
  for _ in 0..10 {
    // This ring is clear of the rest. Its hole, whose area is about 21, has corners to be rounded.
    ring = (copy integer_nibs[0], copy [(0, 100), (10, 100), (3, 109), (0, 100)][..])
    (strokes, least) = (strokes_of(integer_drawing(edit rng) + [ring]), [40.0, 1e4][rng.below(2)])
    fine = border(strokes, 0.1, least)
    if not has_integer_corners(fine) { continue }

    expect contours_of(fine).join([]).all(corner => corner.map(F64.round) == corner)
    expect border(strokes + [far_dot()], 0.1, least, unit: [none, some(1.0)][rng.below(2)])
      == fine + border([far_dot()], 0.1)
  }
}

test "any drawing has tidy shapes and contours" (seed: u64) {
  var rng = random.new(seed)
  strokes = random_drawing(edit rng)
  expect_tidy(border(strokes, tolerance), spacing_of(strokes))
}

test "a border encloses what the outlines fill, apart from rounding" (seed: u64) {
  var rng = random.new(seed)
  strokes = random_drawing(edit rng)
  contours = contours_of(border(strokes, tolerance))
  outlines = strokes.flat_map(stroke => outline(stroke.nib, stroke.poses, tolerance))

  // On a fine grid, this test's own floats are no better than the border's.
  limit = max(rounding_limit * spacing_of(strokes), 1e-10)
  for _ in 0..300 {
    near = if rng.chance(0.5) { contours } else { outlines }
    spot = spot_near(edit rng, near, limit * [1.0, 30.0][rng.below(2)])
    expect winding_at(contours, spot) == winding_at(outlines, spot).sign()
      or outlines.any(contour => distance_to_border(contour, spot) <= limit)
  }

  // Nor is there a crack, however thin, inside the nib at any pose.
  corners = contours.join([])
  for stroke in strokes {
    for pose in stroke.poses {
      nib = corners_between(stroke.nib.corners, pose, pose, 0.0)
      expect corners.all(
        corner => winding_at([nib], corner) == 0 or distance_to_border(nib, corner) <= limit
      )
    }
  }
}

test "strokes that lie on a broad one leave no trace, however they're rounded" (seed: u64) {
  var rng = random.new(seed)
  nib = nib_of([(-20_000, -20_000), (20_000, -20_000), (20_000, 20_000), (-20_000, 20_000)])
  broad: List<Stroke> = [Stroke { nib, poses: [Pose { x: 0.0, y: 0.0 }] }, far_dot()]
  expect border(random_drawing(edit rng) + broad, tolerance) == border(broad, tolerance)
}

test "the strokes' order, repeats and strokes with no ink change nothing" (seed: u64) {
  var rng = random.new(seed)
  strokes = if rng.chance(0.5) {
    random_drawing(edit rng)
  } else {
    strokes_of(integer_drawing(edit rng))
  }

  lifted = far_dot().poses.map(pose => Pose { ..pose, scale: 0.0 })
  var others = strokes + strokes.filter(_ => rng.chance(0.5))
  others.extend([Stroke { ..far_dot(), poses: lifted }, Stroke { ..far_dot(), poses: [] }])
  rng.shuffle(edit others)
  expect border(others, tolerance) == border(strokes, tolerance)

  unit = random_unit(edit rng)
  expect border(others, tolerance, unit: unit) == border(strokes, tolerance, unit: unit)
}

test "a least area that leaves integer corners takes away just the pinholes and their islands" (
  seed: u64,
) {
  var rng = random.new(seed)
  (strokes, least) = drawing_with_least_area(edit rng, leaves_integers: true)
  expect is_true_border_filled(border(strokes + [far_dot()], 0.1, least), strokes, least)
}

test "a least area that leaves corners to round takes away just the pinholes and their islands" (
  seed: u64,
) {
  var rng = random.new(seed)
  (strokes, least) = drawing_with_least_area(edit rng, leaves_integers: false)
  shapes = border(strokes + [far_dot()], 0.1, least)

  // Rounding may shrink a hole below the least. If only such holes had to be rounded, nothing is.
  expect shapes == filled(border(strokes + [far_dot()], 0.1), least)
    or is_true_border_filled(shapes, strokes, least)
}

test "a thin stroke has ink or is refused, and only if it's about as thin as rounding" (seed: u64) {
  var rng = random.new(seed)
  for _ in 0..30 {
    // It's a triangle, whose least width is its height.
    width = [2.0, 40.0][rng.below(2)] * (0.01 + rng.float())
    length = width * [1.2, 50.0][rng.below(2)]
    center = vec2(rng.normal(), rng.normal()) * [0.0, 1e6][rng.below(2)]
    corners = [vec2(0.0, 0.0), vec2(length, 0.0), vec2(length / 2.0, width)]
    nib = Nib(corners.map(corner => corner + center))
    start = Pose { x: rng.normal(), y: rng.normal(), angle: tau * rng.float() }
    poses: List<Pose> = [start, Pose { ..start, x: start.x + F64(rng.below(2)) * rng.normal() }]
    strokes = [far_dot(), Stroke { nib, poses }]
    shapes = border(strokes, 0.1) catch refusal {
      expect refusal == :nib_too_thin(1) and width < safe_width
      continue
    }

    expect shapes.size >= 2
  }
}

test "a drawing of any size, in any place, gives a tidy border or a refusal" (seed: u64) {
  var rng = random.new(seed)
  sizes = [5e-324, 1e-320, 1e-310, 1e-160, 1e-12, 1.0, 1e11, 2e12, 1e160]
  (size, shift) = (sizes[rng.below(sizes.size)], [0.0, 0.0, 1e12, -1e16][rng.below(4)])
  strokes = List.filled_by(rng.between(1, 3), _ => {
    (stroke, unit) = (random_stroke(edit rng), size * [1.0, 1.0, 1e-5, 1e-15][rng.below(4)])
    poses = stroke.poses.map(pose => Pose {
      ..pose,
      x: pose.x * unit + shift * size,
      y: pose.y * unit,
      scale: pose.scale * unit,
    })

    Stroke { ..stroke, poses }
  })

  least = [0.0, 5e-324, 1.0, F64.max_value()][rng.below(4)]
  slack = size * [tolerance, 1e4][rng.below(2)]
  shapes = border(strokes, slack, least) catch _ { return }
  expect_tidy(shapes, spacing_of(strokes))

  unit = max(size * 10.0.pow(24.0 * rng.float() - 20.0), 5e-324)
  in_units = border(strokes, slack, least, unit: unit) catch refusal {
    expect refusal == :unit_too_fine(spacing_of(strokes)) and unit < spacing_of(strokes)
    return
  }

  expect_tidy(in_units, 1.0)
}

test "any numbers give a border or a refusal" (routes: List<List<Pose>>, size: F64, least: F64) {
  strokes = routes.map(poses => Stroke { nib: nib_of(integer_nibs[4]), poses })
  shapes = border(strokes, size, least, max_steps: 200) catch _ { return }
  expect contours_of(shapes).all(contour => contour.all(corner => corner.is_finite()))
}
