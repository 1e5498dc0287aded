# penstroke
Computes the outline swept by a convex pen tip that moves, turns and changes size, as closed contours ready for filling. It also merges strokes into their true border, for a cutter or a font.

Add it with `stet add DIR local/penstroke`, where DIR is this folder.

```stet
import local/penstroke { Nib, Point, Pose, Stroke, border, outline }

fn main() {
  chisel = Nib([
    Point { x: -3.0, y: -1.0 },
    Point { x: 3.0, y: -1.0 },
    Point { x: 3.0, y: 1.0 },
    Point { x: -3.0, y: 1.0 },
  ])

  // This prints the six corners of a slanted bar, all on integers.
  slant = [Pose { x: 0.0, y: 0.0 }, Pose { x: 10.0, y: 20.0 }]
  for contour in outline(chisel, slant, tolerance: 0.01) {
    Console.print(contour.map(corner => "{corner.x},{corner.y}").join(" "))
  }

  // This nib turns by 1.5 radians and doubles in size on its way.
  flourish = [Pose { x: 0.0, y: 0.0 }, Pose { x: 40.0, y: 0.0, angle: 1.5, scale: 2.0 }]
  contours = outline(chisel, flourish, tolerance: 0.01)
  Console.print("{contours.sum(contour => contour.size)} corners")

  // This is the border of both strokes together, with any hole smaller than 0.1 filled in.
  strokes = [Stroke { nib: chisel, poses: slant }, Stroke { nib: chisel, poses: flourish }]
  for shape in border(strokes, tolerance: 0.01, min_hole_area: 0.1) {
    Console.print("{shape.outer.size} corners and {shape.holes.size} holes")
  }

  // This is the same border for a cutter that moves in steps of 0.025. An x of -3 becomes -120.
  for shape in border(strokes, tolerance: 0.01, min_hole_area: 0.1, unit: 0.025) {
    Console.print(shape.outer.map(corner => "{corner.x},{corner.y}").join(" "))
  }
}
```

demo/main.stet draws a sheet of strokes and borders as SVG. Build it with `stet build demo/main.stet -o tmp/demo`, and run `tmp/demo > tmp/sheet.svg`.

| Call | What it does |
|-|-|
| `Nib(corners)` | Makes a nib from a convex polygon, listed in either direction. It fails with a `NibError` if the polygon isn't convex, has no area or isn't finite. |
| `Pose { x, y, angle, scale }` | Scales and turns the nib about its own (0, 0), and puts that at (x, y). The angle is in radians, from the x axis toward the y axis, and is 0 by default. The scale is 1 by default, and may be 0 but not negative. |
| `outline(nib, poses, tolerance)` | Returns the contours of the stroke, each a list of points whose last joins its first. It fails with a `StrokeError` if a pose or the tolerance can't be used. |
| `border(strokes, tolerance)` | Returns the border of all that the strokes' outlines fill, as a list of `Shape { outer, holes }`. Each stroke is a `Stroke { nib, poses }`. With `unit:`, its coordinates are whole numbers of that length. It fails with a `BorderError`. |
| `nib.at(pose)` | Returns the nib's corners in one pose. |

- **Fill a stroke's contours together, by the nonzero rule.** They may cross themselves and each other, so the even-odd rule would leave holes, and they aren't a path for a cutter to follow. Use `border` for that. Ink always counts as positive, so several strokes can share one fill. The one exception is a sliver no wider than rounding, where a still stroke's sides are so close that they cross, as they may by a sharp tip.
- **Between poses,** the position, angle and scale change at steady rates. Angles aren't wrapped, so going from 0 to 2π is a full turn. If yours come from `atan2`, add whole turns to keep each near the last.
- **The tolerance** is how far the ink may be from the true mark where the nib turns, either outward or inward, in the units of your positions. One that's 100 times finer takes 10 times the steps. A move that doesn't turn is always one step. Two turning passes have to overlap by twice the tolerance, or they may leave blank slivers between them.
- **Rounding.** Points are rounded to a grid, whose spacing is a power of two and at most 2^-51 of the stroke's reach. That's the most that a pose's x or y, without its sign, and the scaled nib's radius about its (0, 0) add up to. A stroke whose reach is 2^52 (about 4.5e15) or more is refused as `too_large`, so a fixed integer nib on integer positions is always exact. Scale such a drawing down first. A stroke that turns needs a tolerance of at least 1,024 spacings. A moving stroke is refused if rounding would flatten its nib, except at the end of a taper, which may then leave no ink.
- **A still stroke** returns `nib.at(pose)`, which isn't put on the grid. Unless its scale is 0, it's refused as `nib_too_thin(0)` if those corners enclose no area or run clockwise. It may also be refused if rounding has dented them and they're all within about 12 spacings of one line, which is about 5e-15 of the reach. Corners that are convex and counterclockwise are never too thin.
- **Size.** A million steps of a four-cornered nib take about a second. A huge angle needs more steps than memory can hold, so a stroke is refused if its turns add more than `max_steps` between the poses. By default that's 2,000,000 divided by the number of the nib's corners, which takes up to about 650 MB. Pass `max_steps` to allow more or fewer.

## Borders
- **Shapes.** Each is one connected piece of ink. Its outer contour runs counterclockwise, and its holes clockwise. An island in a hole is a shape of its own. Pieces that share a stretch of side merge, and those that meet only at points don't. A hole that touches another contour at a point is still a separate hole.
- **Contours** never cross, or touch themselves, and two meet only at single points, so any fill rule will do. None has a corner that repeats or runs straight on. Each starts at its corner with the least x, and then the least y. Shapes are sorted by their outer contours, corner by corner, and so are each shape's holes. Reordering the strokes, repeating one or adding one with no ink changes no border.
- **Rounding.** Corners are put on the coarsest grid of any stroke with ink, and apart from seams, the border moves by at most 3 of its spacings. Ink or blank that's thinner than 5 spacings may vanish, or be pinched in two. Strokes that just touch along a slanted side may come apart by that much, if their corners aren't on the grid. With fixed integer nibs on integer positions, a border is exact if the true corners that are left once its pinholes are filled are all integers, unless a unit other than 1 rounds them.
- **Seams.** Where nibs neither turn nor change size, ink merges along level or upright sides that touch, or that are less than one of those spacings apart, even within one stroke. So rows at a pitch of the nib's width are solid. Such sides may also merge if they're less than 16 spacings apart, which adds no ink more than 8 from an outline. If every stroke is a fixed integer nib on integer positions, every gap is kept.
- **Pinholes.** A hole that encloses less than `min_hole_area`, which is 0 by default, is filled, along with any shapes inside it.
- **Units.** With a `unit`, which is a length in the drawing, each coordinate comes back as the nearest whole number of units from (0, 0), still as a float. A half goes up, so -1.5 becomes -1. One that misses a half by no more than the rounding above may go either way. The tolerance and `min_hole_area` stay in the drawing's own measure, and whatever `min_hole_area` fills without a unit is filled with one too, and counts as ink when the border is rounded. A hole that's left is also filled if the area of its rounded contour, times the unit squared, is less than that.
- **What a unit changes.** Shapes and contours keep their rules, and still never cross. So a side that passes within half a unit of a corner, in both x and y, may be bent to meet it, and detail that's finer than a unit may be lost, even a whole dot. So may a slanted line that's up to 1.42 units wide, however long it is. Apart from holes that are filled once they're rounded, the ink only changes within 0.71 units of the border that you'd get without one, at the same `min_hole_area`. At a unit of 1, a border that's all integers is unchanged. No unit is too coarse.
- **Size.** A page of 1,000 turning strokes of 100 poses each takes about 4 seconds and 170 MB, if its border has 650,000 corners. A finer tolerance makes more corners, and takes longer in proportion. All the outlines are in memory at once. A unit adds about 60% to the page's time, or 80% with a `min_hole_area`. It takes longer where thousands of long sides share one unit's width: 10,000 such hairlines take 10 to 20 seconds, and that grows with the square of their number.

A drawing is refused for the first of these reasons that applies.

| `BorderError` | When |
|-|-|
| `invalid_tolerance` | The tolerance isn't a finite number above zero. |
| `invalid_hole_area` | `min_hole_area` is negative or isn't finite. |
| `invalid_unit` | `unit` is given, and isn't a finite number above zero. |
| `stroke_refused(index, reason)` | `outline` would refuse that stroke. You can pass `max_steps`, which applies to each stroke. |
| `nib_too_thin(index)` | The coarsest grid would flatten that stroke's nib, or nearly so, other than at the end of a taper. A nib that's 32 spacings wide, which is at most about 1.4e-14 of the drawing's reach, is never too thin. |
| `unit_too_fine(finest)` | `unit` is less than the coarsest grid's spacing, which `finest` holds. That's at most 2^-51 (about 4.4e-16) of the greatest reach of any stroke with ink, counting its lifted poses, or else the smallest float. So a billionth of that reach is never too fine, and nor is 1. |
| `too_many_crossings` | More than `max_crossings` crossings would be held in memory at once. The default is 10,000,000, which takes 1.4 to 2 GB, or 2.4 GB with a unit. See below for what counts. |

**Crossings.** The limit is on memory, so it counts the crossings that are corners of the border, and each place where rounding has to bend a side to meet a corner. Crossings that are hidden inside the ink don't count as such. But where there are many, the drawing is merged a part at a time, and the crossings on the borders of the parts that are being held count too. So a huge tangle is refused even if another stroke covers it. A drawing is also refused if one still nib, or a few steps of one stroke, hide more crossings than the limit by themselves. A unit adds nothing to the count, and nor does reordering or repeating the strokes.

The limit doesn't bound the time. These times are for one core of a modest machine.

| Drawing | Time |
|-|-|
| A pen that rests for 4,000 poses, or slides along its own side for 10,000 | 0.1 seconds |
| 300 laps of one circle, of 100 poses each | 1 second, and 10 for 3,000 laps |
| 1,000 strokes of 100 poses from a tablet, whose jitter spins a nib of 32 corners | 15 to 20 seconds and 270 MB. With 64 corners, 25 seconds and 540 MB |
| A lattice that's at the default limit | 20 to 25 seconds, and about twice that with a unit |
| A random scribble that's near the default limit, or refused for it | Up to a minute and a half |
| A scribble of 20,000 long lines that fills in solid | 20 seconds, and in proportion for more |

## What's proved
The claims are on `outline` and `border` in penstroke.stet, on `Nib.new` in outlines/nib.stet, and in borders/position.stet, borders/coarseness.stet and proved.stet.

**The outline of a moving stroke.** Each point that `outline` returns is on the stroke's grid. These rules are about the nib and its positions once they're rounded to that grid, and they hold everywhere, even between the grid's points. A step is one of the straight pieces that a move is cut into.
- The filled outline includes the nib at every pose, and at every step between poses.
- The winding count is never negative, so one part of a stroke can't cancel another.
- All the ink is within one grid spacing, in x and in y, of the convex hull of the nib before and after some step.
- If every pose has the same angle and scale, to the bit, the outline is exact. It inks all that the nib passes over, and nothing outside the hull of the nib at the two ends of a move.
- If a stroke goes on to visit its own poses again, in any order, it keeps the same grid and all the ink that it had.
- Every contour closes.

**Rounding.** For an accepted stroke whose reach is at least 1e-14, the spacing is at most 4.5e-16 of that reach, and each corner of the rounded nib is within 17 spacings of where `nib.at(pose)` puts it, in x and in y. If its reach is at least 1, the spacing is never more than 1.

**What's accepted.** Here a nib's thickness is its area over twice its radius. A stroke is *ordinary* if its positions and scales are at most a million, and at each pose whose scale isn't 0, the scaled nib's radius and thickness are from a millionth to a million. The unscaled radius may be up to 1e25.
- `Nib` accepts a convex polygon in either direction, and keeps all its corners in counterclockwise order, if each corner turns by more than rounding could explain. That's judged once the corners are on a grid.
- A still stroke is accepted if its scale is 0, or the scaled nib is at least 1,024 spacings thick, or its corners pass the check of their area. Its tolerance and pose have to make sense, its reach has to be below 2^52, and its scale and its nib's radius at most 1e25.
- A still stroke that's accepted returns just `nib.at(pose)`. If that's thinner than 1,024 spacings, and its scale isn't 0, its area is checked on every call.
- An ordinary stroke with ink is accepted, at any tolerance that makes sense, if it doesn't turn. One that turns is accepted if its tolerance is at least a millionth and its steps are within the default limit.
- A pose that isn't finite, a negative scale, a tolerance that isn't a finite number above zero, a reach of 2^52 or more, and turns that need more than `max_steps` are always refused. `is_acceptable` in outlines/stroke.stet has the whole rule.

**Borders.** Nothing is proved about what ink a border encloses, or that it has any shapes at all. That's only tested, and so are finding the coarsest grid and counting the crossings. These are proved.
- A drawing is always refused if its tolerance, least area or unit makes no sense, if its unit is less than the coarsest grid's spacing, or if one of its strokes' outlines would be. `is_acceptable_drawing` in borders/refusals.stet has the whole rule, and a drawing that meets it can only be refused for its crossings.
- If ordinary strokes each have an outline, putting them in one drawing makes none of them too thin.
- With a unit, every coordinate is a whole number.
- A unit isn't too fine if it's at least 1, or at least a billionth of the reach of each stroke with ink. That's for strokes whose reach is at least 1e-14.
- The arithmetic that rounds one point to a unit gives the nearest whole number, and a half goes up. Measuring the unit in spacings, applying that to each corner, and bending the sides are only tested.
- The arithmetic of crossings is exact. That covers whether two edges cross and where, which of two such points comes first, which side of an edge one is on, and which point of the grid is nearest to it.

**Panics.** `Nib` and `outline` always end, and have only one panic that isn't ruled out, for a point that's off its grid. That's checked on every call. `nib.at` never panics. A negative `max_steps` is the caller's mistake and does panic, and running out of memory isn't covered.

The proofs take the claims of Stet's standard library as given.

## What's only tested
- That `nib.at` and the steps between poses put the nib in the right place, and that its radius and thickness are measured rightly.
- That the check of a still stroke's area is right, that a thicker nib doesn't need it, and that only a nib about as thin as rounding fails it. These are compared with exact arithmetic, for random nibs and poses.
- That integers land exactly on the grid, which makes the exact outline above that of your own integer nib. The result is compared with a model in integer arithmetic, for random nibs and routes of any size that's accepted.
- That a turn keeps to the tolerance. No ink is farther than the tolerance from the true mark, no part of the mark is farther from ink, and nothing deeper than that inside one pass of the nib is blank, even a hairline crack. These are compared with a model on random strokes, and the first two also on strokes that slide along a side of the nib.
- That no point is ever off its grid, at sizes from the smallest floats up to the limit on the reach.
- That a convex nib is accepted, and kept counterclockwise, even if some corners are too slight or too close together for the proof.
- That a nib which isn't convex is refused, that so is a moving stroke whose nib rounding would flatten, and which reason each refusal gives.
- That a border's shapes and contours keep the rules above, including their order and their pinholes. These are compared with a model in integer arithmetic, for random drawings. That no two sides cross is also checked on every call.
- That a border encloses its strokes' ink to within 3 spacings, is exact for integers once its pinholes are filled, and doesn't depend on the strokes' order or repeats.
- That merging a part at a time gives just the border that one pass does, and that a stroke's slices fill just what its outline does. Random dense marks are accepted at a low limit on crossings, and large ones are run by test/dense_marks.stet.
- That seams close, and that wider gaps don't. These are checked on random fills and pairs of rows.
- That a stroke is never left out of a border for being thin, that a nib 32 spacings wide is never refused for it, how crossings are counted, and which reason each refusal gives.
- That a border in units keeps the rules on shapes, contours, order and pinholes, that its corners are rounded from those without a unit, that its ink changes only within 0.71 units, that it loses no deeper ink at any least area, and that a unit of 1 leaves an integer border unchanged. These are checked on random drawings. That a unit adds no crossings to the count is tested by examples.
- That `border` ends, and that no drawing makes it panic. A negative `max_steps` or `max_crossings` is the caller's mistake.
