// Compares the borders of random drawings in a unit with their borders without one.

import random { Rng }
import ../penstroke { Point, Pose, Shape, Stroke, border }
import ./figures { winding_at }
import ./generators {
  contours_of, integer_drawing, random_drawing, random_unit, spacing_of, spot_near, strokes_of,
  tolerance,
}
import ./helpers { square }
import ./model { distance_to_border }
import ./tidiness { expect_tidy, filled }

// Either kind of drawing, with a unit that's anything from far finer than its nibs to coarser.
fn drawing_with_unit(edit rng: Rng) -> (List<Stroke>, F64) {
  if rng.chance(0.5) { return (random_drawing(edit rng), random_unit(edit rng)) }
  strokes = strokes_of(integer_drawing(edit rng) + integer_drawing(edit rng))
  (strokes, [0.025, 0.1, 0.5, 1.0, 2.0, 3.0, 0.01 + 3.0 * rng.float()][rng.below(7)])
}

// The far dot is left out, since a float can't hold its corners in units.
fn near_contours(shapes: [Shape], unit: F64) -> List<List<Point>> {
  contours_of(shapes)
    .filter(contour => contour[0].x < 1e9)
    .map(contour => contour.map(corner => corner / unit))
}

test "a border in units is tidy, and its corners are rounded from those without" (seed: u64) {
  var rng = random.new(seed)
  (strokes, unit) = drawing_with_unit(edit rng)
  shapes = border(strokes, tolerance, unit: unit)
  expect_tidy(shapes, 1.0)

  // Dividing by a whole unit gives a half exactly. Any other may be a hair off.
  doubt = if unit == unit.round() { 0.0 } else { 1e-9 }
  originals = near_contours(border(strokes, tolerance), unit).join([])
  for corner in near_contours(shapes, 1.0).join([]) {
    expect originals.any(original => {
      moves = [corner.x - original.x, corner.y - original.y]
      moves.all(move => -0.5 - doubt <= move <= 0.5 + doubt and (doubt > 0.0 or move != -0.5))
    })
  }
}

test "a unit changes the ink only within 0.71 of itself of the border" (seed: u64) {
  var rng = random.new(seed)
  (strokes, unit) = drawing_with_unit(edit rng)
  before = near_contours(border(strokes, tolerance), unit)
  after = near_contours(border(strokes, tolerance, unit: unit), 1.0)
  for _ in 0..300 {
    near = if after.is_empty() or rng.chance(0.5) { before } else { after }
    spot = spot_near(edit rng, near, [1.0, 30.0][rng.below(2)])
    expect winding_at(after, spot) == winding_at(before, spot)
      or before.any(contour => distance_to_border(contour, spot) <= 0.71)
  }
}

test "a unit loses no ink that's over 0.71 of itself inside the border, with any least area" (
  seed: u64,
) {
  var rng = random.new(seed)
  (drawn, unit) = drawing_with_unit(edit rng)

  // Rounding may wipe out the walls of this frame, or enlarge its hole.
  (size, wall) = (unit * (3.0 + 9.0 * rng.float()), unit * rng.float() + 40.0 * spacing_of(drawn))
  route = [(0.0, 0.0), (size, 0.0), (size, size), (0.0, size), (0.0, 0.0)]
  frame = Stroke { nib: square(), poses: route.map(((x, y)) => Pose { x, y, scale: wall }) }

  (strokes, least) = (drawn + [frame], size * size * 2.0 * rng.float())
  before = near_contours(border(strokes, tolerance, least), unit)
  after = near_contours(border(strokes, tolerance, least, unit: unit), 1.0)
  for _ in 0..300 {
    spot = spot_near(edit rng, before, [1.0, 5.0][rng.below(2)])
    expect winding_at(after, spot) >= winding_at(before, spot)
      or before.any(contour => distance_to_border(contour, spot) <= 0.71)
  }
}

test "with a unit, a least area takes away the holes that come back smaller" (seed: u64) {
  var rng = random.new(seed)
  strokes = strokes_of(integer_drawing(edit rng) + integer_drawing(edit rng))
  (unit, least) = ([0.25, 0.75, 1.0, 1.5, 2.0][rng.below(5)], F64(rng.between(0, 40)))
  without = border(strokes, 0.1, least)
  is_whole = contours_of(without).join([]).all(corner => corner.map(F64.round) == corner)
  shapes = border(strokes, 0.1, least, unit: unit)
  expect_tidy(shapes, 1.0)
  expect shapes == filled(shapes, least / (unit * unit))
  if unit == 1.0 and is_whole { expect shapes == without }

  // If nothing is filled before rounding, those are all that it takes away.
  if without == border(strokes, 0.1) {
    expect shapes == filled(border(strokes, 0.1, unit: unit), least / (unit * unit))
  }

  // Either way, deep blank is only inked if it's in a hole that rounds to less than the least.
  (before, after) = (near_contours(without, unit), near_contours(shapes, 1.0))
  small = near_contours(filled(border(strokes, 0.1, unit: unit), least / (unit * unit)), 1.0)
  for _ in 0..100 {
    spot = spot_near(edit rng, before, 2.0)
    expect winding_at(after, spot) <= max(winding_at(before, spot), winding_at(small, spot))
      or before.any(contour => distance_to_border(contour, spot) <= 0.71)
  }
}

test "any unit gives whole numbers, unless it's senseless or too fine" (seed: u64, unit: F64) {
  var rng = random.new(seed)
  strokes = strokes_of(integer_drawing(edit rng))
  shapes = border(strokes, 0.1, unit: unit) catch refusal {
    if not (unit > 0.0 and unit.is_finite()) {
      expect refusal == :invalid_unit
    } else {
      expect refusal is :unit_too_fine(_) and unit < spacing_of(strokes)
    }

    return
  }

  expect unit.is_finite() and unit >= spacing_of(strokes)
  expect_tidy(shapes, 1.0)
}
