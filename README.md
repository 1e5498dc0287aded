# penstroke
This package works out the mark that a pen leaves. You give it a *nib*, which is the shape of the pen's tip, and the *poses* that the nib goes through, each with a position, an angle and a scale. It's meant for calligraphy and engraving tools, and it answers in two ways.

- An **outline** is the mark of one stroke, ready to be filled in on a screen or a page. It's quick to make, but its lines may cross inside the ink.
- A **border** is the true edge of the ink of any number of strokes. Its lines never cross, so a cutter can follow it, or a font can be made from it.

Both are made of *contours*. A contour is a list of points, whose last is joined to its first.

## An example
Add the package with `stet add DIR local/penstroke`, where DIR is this folder.

```stet
import local/penstroke { Nib, Point, Pose, Stroke, border, outline }

fn show(label: Str, contour: [Point]) {
  Console.print("{label}: {contour.map(corner => "({corner.x}, {corner.y})").join(" ")}")
}

fn main() {
  // This nib is 6 wide and 2 high.
  chisel = Nib([
    Point { x: -3.0, y: -1.0 },
    Point { x: 3.0, y: -1.0 },
    Point { x: 3.0, y: 1.0 },
    Point { x: -3.0, y: 1.0 },
  ])

  slant = [Pose { x: 0.0, y: 0.0 }, Pose { x: 10.0, y: 20.0 }]
  for contour in outline(chisel, slant, tolerance: 0.01) { show("slant", contour) }

  // This stroke turns by 1.5 radians and doubles in size on its way.
  flourish = [Pose { x: 0.0, y: 0.0 }, Pose { x: 40.0, y: 0.0, angle: 1.5, scale: 2.0 }]
  contours = outline(chisel, flourish, tolerance: 0.01)
  Console.print("flourish: {contours.sum(contour => contour.size)} corners")

  // These two strokes merge into one letter L.
  stem = Stroke { nib: chisel, poses: [Pose { x: 0.0, y: 20.0 }, Pose { x: 0.0, y: 0.0 }] }
  foot = Stroke { nib: chisel, poses: [Pose { x: 0.0, y: 0.0 }, Pose { x: 12.0, y: 0.0 }] }
  for shape in border([stem, foot], tolerance: 0.01) { show("letter", shape.outer) }

  // This is the same letter for a cutter that moves in steps of 0.5.
  for shape in border([stem, foot], tolerance: 0.01, unit: 0.5) { show("in steps", shape.outer) }
}
```

It prints these lines.

```text
slant: (-3, 1) (-3, -1) (3, -1) (13, 19) (13, 21) (7, 21)
flourish: 144 corners
letter: (-3, -1) (15, -1) (15, 1) (3, 1) (3, 21) (-3, 21)
in steps: (-6, -2) (30, -2) (30, 2) (6, 2) (6, 42) (-6, 42)
```

For a picture, build the demo with `stet build demo/main.stet -o tmp/demo`, and run `tmp/demo > tmp/sheet.svg`.

## Drawing a stroke
`Nib(corners)` makes a nib from a convex polygon, listed in either direction. It fails with a `NibError` if the polygon isn't convex, has no area or isn't finite.

A `Pose { x, y, angle, scale }` scales and turns the nib about its own (0, 0), and puts that at (x, y). The angle is in radians, from the x axis toward the y axis, and is 0 by default. The scale is 1 by default, and may be 0 but not negative. `nib.at(pose)` returns the nib's corners in a pose.

`outline(nib, poses, tolerance)` returns the stroke's contours, or fails with a `StrokeError` that says why it can't.
- **Fill the contours together, by the nonzero rule.** The even-odd rule would leave holes where they cross. Several strokes can share one fill.
- **Between poses, everything changes at a steady rate.** Angles aren't wrapped, so going from 0 to 2π is a full turn. If yours come from `atan2`, add whole turns to keep each near the last.
- **The tolerance is how far the ink may be from the true mark,** outward or inward, where the nib turns. It's in the units of your positions. Two turning passes have to overlap by twice the tolerance, or they may leave slivers between them.

## Merging strokes into a border
`border(strokes, tolerance)` returns a list of `Shape { outer, holes }`, or fails with a `BorderError`. Each shape is one connected piece of ink, so an island in a hole is a shape of its own. Outer contours run counterclockwise and holes run clockwise, and any fill rule will do. Reordering the strokes, repeating one or adding one with no ink changes nothing.
- **Pass `min_hole_area` to fill pinholes.** A hole that encloses less than that is filled, along with any shapes inside it. It's 0 by default.
- **Pass `unit` to get whole numbers.** Each coordinate then comes back as the nearest whole number of that length from (0, 0), still as a float. Detail that's finer than a unit may be lost. The tolerance and `min_hole_area` stay in the drawing's own measure.

## What's proved
The proofs take the claims of Stet's standard library as given. [Their exact terms](#the-terms-of-the-proofs) are at the end of this page.

**For outlines,** these rules are proved. The first three are about a moving stroke, once its nib and positions have been rounded to about 15 digits. A *step* is one of the straight pieces that a move is cut into.
- The ink includes the nib at every pose and every step, and keeps to the convex hull of the nib before and after each step, give or take rounding.
- Every contour closes, and no part of a stroke cancels another. Going over its poses again loses no ink.
- If the nib neither turns nor changes size, the outline is exact. It inks all that the nib passes over, and nothing outside those hulls.
- A stroke that never moves or changes returns the nib itself, if it's accepted.
- A pose or a tolerance that makes no sense is refused, and a stroke of an ordinary size is accepted.
- `Nib` and `outline` always end. Their one possible panic, for a point that's out of range, is checked on every call. `nib.at` never panics.

**For borders,** far less is proved, and nothing about what ink a border encloses, or that it has any shapes at all.
- A drawing is refused if its settings make no sense or one of its outlines would be refused. If ordinary strokes each have an outline, putting them together makes none of them too thin.
- With a unit, every coordinate is a whole number.
- The arithmetic of crossings is exact, and so is that of rounding one point to a grid or a unit. Applying it to a whole border is only tested.

## What's only tested
These are checked by examples, and most of them on random input too, against slow models.
- The nib is measured rightly and put in the right place, and integers aren't rounded.
- A turn keeps to the tolerance, and leaves no crack deeper than that inside one pass of the nib.
- A nib that isn't convex is refused, and a convex one is accepted even if its corners are too slight for the proof. A nib is refused as too thin only if it's about as thin as rounding, and is never just left out. Each refusal gives the right reason.
- No point of an outline is ever out of range.
- A border encloses its strokes' ink, and keeps this page's rules on shapes, contours, order, rounding, seams, pinholes, units and crossings. That no two of its sides cross is also checked on every call.
- `border` ends, and no drawing makes it panic.

A negative `max_steps` or `max_crossings` is the caller's mistake, and does panic. Running out of memory isn't covered.

## Exact limits
You'll only need the rest of this page if your numbers are very large or very small, or your drawings are huge.

A stroke's *reach* is the most that a pose's x or y, without its sign, and the scaled nib's radius about its (0, 0) add up to. The stroke's points are rounded to a grid, whose *spacing* is a power of two and at most 2^-51 of that reach.

### Outlines
- **Large strokes.** A reach of 2^52 (about 4.5e15) or more is refused as `too_large`, so a fixed integer nib on integer positions is always exact.
- **Turns.** A stroke that turns needs a tolerance of at least 1,024 spacings. One that's 100 times finer takes 10 times the steps, and a move that doesn't turn is one step. A stroke is refused if its turns add more than `max_steps`. By default that's 2,000,000 divided by the number of the nib's corners, which takes up to about 650 MB.
- **Thin nibs.** A moving stroke is refused if rounding would flatten its nib, except at the end of a taper, which may then leave no ink.
- **Still strokes.** These return `nib.at(pose)`, which isn't put on the grid. Unless its scale is 0, one is refused as `nib_too_thin(0)` if its exact area is 0 or runs clockwise. It may also be refused if rounding has dented its corners and they're all within about 12 spacings of one line. Corners that are convex and counterclockwise are never too thin. Where its sides are so close that they cross, as they may by a sharp tip, a sliver no wider than rounding may count against other ink.

### Borders
- **Contours.** None touches itself, or has a corner that repeats or runs straight on, and two meet only at single points. Pieces that meet only at points are separate shapes, and a hole that touches another contour is still a separate hole. Each contour starts at its corner with the least x, and then the least y. Shapes are sorted by their outer contours, corner by corner, and so are each shape's holes.
- **Rounding.** Corners are put on the coarsest grid of any stroke with ink. Apart from seams, the border moves by at most 3 spacings. Ink or blank that's thinner than 5 may vanish or be pinched in two, and strokes that just touch along a slanted side may come apart by that much. With fixed integer nibs on integer positions, a border is exact if the true corners that are left once its pinholes are filled are all integers, unless a unit other than 1 rounds them.
- **Seams.** Where nibs neither turn nor change size, ink merges along level or upright sides that touch or are less than a spacing apart, even within one stroke. So rows at a pitch of the nib's width are solid. Such sides may also merge if they're less than 16 spacings apart, which adds no ink more than 8 from an outline. Every gap is kept if all the strokes are fixed integer nibs on integer positions, but one that isn't lets seams close all over its drawing.
- **Units.** A half goes up, so -1.5 becomes -1, though one that misses a half by no more than the rounding above may go either way. A side that passes within half a unit of a corner, in both x and y, may be bent to meet it. A whole dot may be lost, and so may a slanted line that's up to 1.42 units wide, however long it is. At a unit of 1, a border that's all integers is unchanged. No unit is too coarse.
- **Units and pinholes.** Whatever is filled without a unit is filled with one too, and counts as ink when the border is rounded. A hole that's left is also filled if its rounded area, times the unit squared, is less than `min_hole_area`. Apart from those, the ink only changes within 0.71 units of the border that you'd get without a unit.
- **Crossings.** `max_crossings` limits memory, and not time. It counts the crossings that are corners of the border, and each place where rounding bends a side. Where the ink hides many crossings, it's merged a part at a time, and those on the parts' borders count too, so a huge tangle is refused even if another stroke covers it. So is a still nib, or a few steps of one stroke, that hides more than the limit by itself. A unit adds nothing to the count, and nor does reordering or repeating the strokes.

A drawing is refused for the first of these reasons that applies.

| `BorderError` | When |
|-|-|
| `invalid_tolerance` | The tolerance isn't a finite number above zero. |
| `invalid_hole_area` | `min_hole_area` is negative or isn't finite. |
| `invalid_unit` | `unit` is given, and isn't a finite number above zero. |
| `stroke_refused(index, reason)` | `outline` would refuse that stroke, even if it has no ink. `max_steps` applies to each stroke. |
| `nib_too_thin(index)` | The coarsest grid would flatten that stroke's nib, or nearly so, other than at the end of a taper. That can happen even to a lone stroke that has an outline, but never to a nib that's 32 spacings wide. |
| `unit_too_fine(finest)` | `unit` is less than the coarsest grid's spacing, which `finest` holds. Neither 1 nor a billionth of the inked strokes' reach, counting their lifted poses, is ever too fine. |
| `too_many_crossings` | More than `max_crossings` would be held at once. The default is 10,000,000, which takes 1.4 to 2 GB, or 2.4 GB with a unit. |

### Times
These are for one core of a modest machine. A border takes longer in proportion to its corners, and holds all of its outlines in memory at once.

| Job | Time |
|-|-|
| The outline of a million steps of a four-cornered nib | 1 second |
| The border of a pen that rests for 4,000 poses, or slides along its side for 10,000 | 0.1 seconds |
| 300 laps of one circle, of 100 poses each | 1 second, and 10 for 3,000 laps |
| A page of 1,000 turning strokes of 100 poses, whose border has 650,000 corners | 4 seconds and 170 MB. A unit adds 60% to the time, or 80% with a `min_hole_area` |
| A page from a tablet, whose jitter spins a nib of 32 corners | 15 to 20 seconds and 270 MB. With 64 corners, 25 seconds and 540 MB |
| 10,000 hairlines that share one unit's width | 10 to 20 seconds, which grows with the square of their number |
| A scribble of 20,000 long lines that fills in solid | 20 seconds, and in proportion for more |
| A lattice at the default limit on crossings | 20 to 25 seconds, and twice that with a unit |
| A random scribble near that limit, or refused for it | Up to a minute and a half |

### The terms of the proofs
The claims to read first are on `outline` and `border` in penstroke.stet, on `Nib.new` in outlines/nib.stet, and in proved.stet.
- **Rounding.** A moving stroke's points are all on its grid, and its ink is within one spacing of a step's hull, in x and in y. It's exact if every pose has the same angle and scale, to the bit. If the reach is at least 1e-14, the spacing is at most 4.5e-16 of it, and each corner of the rounded nib is within 17 spacings of `nib.at(pose)`, in x and in y. If the reach is at least 1, the spacing is at most 1.
- **Ordinary strokes.** A stroke is ordinary if its positions and scales are at most a million, and wherever its scale isn't 0, the scaled nib's radius and thickness are from a millionth to a million. The thickness is the area over twice the radius, and the unscaled radius may be up to 1e25. Such a stroke is accepted if it has ink. If it turns, it also needs a tolerance of at least a millionth, and steps that are within the default limit.
- **Still strokes.** One is accepted if its scale is 0, or its nib is at least 1,024 spacings thick, or it passes a check of its area that's made on every call and is only tested. Its tolerance and pose have to make sense, its reach has to be below 2^52, and its scale and radius at most 1e25.
- **Nibs.** A convex polygon is accepted, and all of its corners are kept counterclockwise, if each turns by more than rounding could explain once it's on a grid.
- **Refusals.** `outline` refuses just the strokes that `is_acceptable` in outlines/stroke.stet rules out. `border` refuses the drawings that `is_acceptable_drawing` in borders/refusals.stet rules out, and any other only for its crossings. A unit of at least 1, or a billionth of each inked stroke's reach, isn't too fine if those reaches are at least 1e-14. Finding the coarsest grid is only tested.

## Working on the package
The top of penstroke.stet says what's in each folder, and NOTES.md has the rules that must always hold. `sh .ci/run` proves the claims and runs the tests.
