# penstroke
Computes the outline swept by a convex pen tip that moves, turns and changes size, as closed contours ready for filling.

Add it with `stet add DIR local/penstroke`, where DIR is this folder.

```stet
import local/penstroke { Nib, Point, Pose, outline }

fn main() {
  chisel = Nib([
    Point { x: -3.0, y: -1.0 },
    Point { x: 3.0, y: -1.0 },
    Point { x: 3.0, y: 1.0 },
    Point { x: -3.0, y: 1.0 },
  ])

  // This prints the six corners of a slanted bar, all on integers.
  slant = [Pose { x: 0.0, y: 0.0 }, Pose { x: 10.0, y: 20.0 }]
  for contour in outline(chisel, slant, tolerance: 0.01) {
    Console.print(contour.map(corner => "{corner.x},{corner.y}").join(" "))
  }

  // This nib turns by 1.5 radians and doubles in size on its way.
  flourish = [Pose { x: 0.0, y: 0.0 }, Pose { x: 40.0, y: 0.0, angle: 1.5, scale: 2.0 }]
  contours = outline(chisel, flourish, tolerance: 0.01)
  Console.print("{contours.sum(contour => contour.size)} corners")
}
```

demo/main.stet draws a sheet of strokes as SVG. Build it with `stet build demo/main.stet -o tmp/demo`, and run `tmp/demo > tmp/sheet.svg`.

| Call | What it does |
|-|-|
| `Nib(corners)` | Makes a nib from a convex polygon, listed in either direction. It fails with a `NibError` if the polygon isn't convex, has no area or isn't finite. |
| `Pose { x, y, angle, scale }` | Scales and turns the nib about its own (0, 0), and puts that at (x, y). The angle is in radians, from the x axis toward the y axis, and is 0 by default. The scale is 1 by default, and may be 0 but not negative. |
| `outline(nib, poses, tolerance)` | Returns the contours of the stroke, each a list of points whose last joins its first. It fails with a `StrokeError` if a pose or the tolerance can't be used. |
| `nib.at(pose)` | Returns the nib's corners in one pose. |

- **Fill a stroke's contours together, by the nonzero rule.** They may cross themselves and each other, so the even-odd rule would leave holes, and they aren't a path for a cutter to follow. Ink always counts as positive, so several strokes can share one fill.
- **Between poses,** the position, angle and scale change at steady rates. Angles aren't wrapped, so going from 0 to 2π is a full turn. If yours come from `atan2`, add whole turns to keep each near the last.
- **The tolerance** is how far the ink may be from the true mark where the nib turns, in the units of your positions. One that's 100 times finer takes 10 times the steps. A move that doesn't turn is always one step.
- **Rounding.** Points are rounded to a grid, whose spacing is a power of two and at most 2^-51 of the stroke's reach from the origin. So integers are exact while the stroke stays within 2^52 of it. A stroke that turns needs a tolerance of at least 1,024 spacings. A stroke is refused if rounding would flatten its nib, except at the tip of a taper.
- **Size.** A million steps of a four-cornered nib take about a second. A huge angle needs more steps than memory can hold, so a stroke is refused if its turns add more than `max_steps` between the poses. By default that's 2,000,000 divided by the number of the nib's corners, which takes up to about 600 MB. Pass `max_steps` to allow more or fewer.

## What's proved
The first three are about the outline on the grid, and hold at every point, including those between its nodes.
- The filled outline includes the nib at every pose. Working out the nib's corners in a pose, and converting to and from the grid, are only tested.
- The winding count is never negative, so one part of a stroke can't cancel another.
- No move of the nib lowers the winding count anywhere, so going back over a stroke cuts no hole in it. That a retraced stroke begins with the same moves as the original is only tested.
- If a stroke that never moves or changes is accepted, the result is just `nib.at(pose)`.

Every contour closes.

## What's only tested
- With integer positions and a fixed nib, the outline is exact. It's compared with a model in integer arithmetic.
- When the nib turns, no ink is farther than the tolerance from the true mark, and no part of the mark is farther from ink. That's compared with a model on random strokes.
- Which nibs and strokes are refused, and that none causes a panic, at sizes from the smallest floats to the largest.
