# Notes

## Open questions
None.

## Rules that must always hold
1. The filled outline includes the nib at every pose that I gave, apart from the end of a taper that's too thin for floats to show.
2. Retracing a stroke, or crossing it, never cuts a hole in it.
3. With integer positions and a fixed integer nib, any outline that I get is exact, however large the numbers.
4. A still stroke that's accepted returns the nib itself, and unless its scale is 0, that has an inside and runs counterclockwise.
5. When the nib turns, the ink is within my tolerance of the true mark: none is farther out, no part of the mark is farther from ink, and nothing is blank that's deeper than that inside one pass of the nib.
6. A nib, a pose or a tolerance that makes no sense is refused with a reason, and never causes a panic.
7. No stroke of an ordinary size is refused because of rounding. README.md gives those sizes.
8. In the very numbers that I get back, no contour of a border crosses or touches itself, and two contours meet only at single points, without crossing. The even-odd and nonzero rules fill a border alike.
9. Apart from rounding, closed seams and filled pinholes, a border encloses all of its strokes' ink, and nothing else.
10. With fixed integer nibs on integer positions, any border that I get is exact if the true corners that are left once its pinholes are filled are all integers, unless a unit other than 1 rounds them.
11. Reordering the strokes, or listing one twice, changes no border. Nor does adding one with no poses, or whose scale is always 0.
12. No drawing causes a panic, and none of an ordinary size is refused because of rounding. A stroke that's too thin for a border is refused, and never just left out, though a unit may lose detail that's finer than itself, even a whole dot, and a slanted line that's up to 1.42 units wide, however long it is.
13. With a unit, every coordinate that I get back is a whole number.
14. A unit loses no ink that's more than one unit inside the border that I'd get without it, with the same least area. Nor does it add any that's more than one unit outside, apart from holes that are filled once they're rounded.
15. No drawing is refused because its unit is coarse, and a billionth of the reach of its strokes with ink is never too fine. That reach counts their lifted poses too.
16. Where nibs neither turn nor change size, ink merges along level or upright sides that touch, or that are less than one spacing of the coarsest grid apart, even within one stroke. An exact integer border keeps every gap.

## Other rules
- Between poses, the position, angle and scale each change at a steady rate. Angles aren't wrapped, so going from 0 to 2π is a full turn, and going from 350° to 10° turns back by 340°.
- A nib whose corners aren't integers, once it's scaled and turned, is rounded once, to about 15 digits of the stroke's reach. The outline is exactly that nib's.
- A line isn't a nib, and a nib is never thickened.
- The end of a taper that's too thin for floats counts as a lifted pen, and may leave no ink, however long it is.
- An angle is good to about 15 digits, and isn't refused just for its size. One that's a multiple of the float nearest to π/2 counts as exactly that many quarter turns, so most beyond 1e16 count as right angles.
- A turn's ink may err outward as well as inward, within the tolerance. So passes that overlap by less than twice the tolerance may leave slivers.
- A nib's corners are kept counterclockwise (with y up), starting from the first that was given. So a still stroke of a clockwise nib returns its corners in the opposite order.
- A nib's repeated corners are dropped. One on a straight side is kept, even if rounding dents it by up to about 1e-14 of the nib's largest coordinate, and a nib that's a line to within rounding has no area. A nib whose corners are all integers below 2^52 is judged exactly.
- No poses give no contours. Nor does a nib that moves at a scale of 0, but a still one at that scale gives its corners, all at one point.
- A still stroke whose scale isn't 0 is refused as too thin at pose 0 if its corners would enclose no area or run clockwise, judged by their exact signed area. It may also be refused if they're a line to within rounding and aren't convex, since they may then form a figure of eight.
- A moving stroke is refused if rounding leaves the nib with no area at some pose whose scale isn't 0. The tip of a taper is let off: that's a pose below the stroke's largest scale, where the whole nib is within the tolerance (or 1,024 grid spacings) of its position.
- Any stroke whose reach is 2^52 or more is refused as too large, after a bad tolerance or pose and before any other reason. The reach is worked out in floats, so one that rounds up to 2^52 counts. So does a corner with a coordinate that large, even if it was dropped as a repeat. A nib whose own radius overflows a float is too large at any scale.
- A stroke with no ink doesn't count toward a border's grid, but it still refuses the drawing if its outline would be refused.
- A border's corners round to the nearest node, with halves going up. Rounding never opens a crack inside a stroke's ink, even where a thinner stroke lies on it.
- One stroke that isn't a fixed integer nib on integer positions lets seams close all over its drawing, even between strokes that are. Seams are closed before holes are judged, and before a unit rounds anything.
- Blank that's closed in by several shapes, which meet only at points, isn't a hole, so a least area never fills it.
- A hole's area is that of the contour that I'd get back, taken exactly, with nothing off for its islands. With a unit, it's judged both without the unit and with it, when it's multiplied by the unit squared.
- If filling them leaves an integer border exact, holes whose corners aren't integers are filled when either their true area, or their area with just their corners rounded, is less than the least.
- A unit counts as the exact value of its float. So 0.25 is a hair under 2.5 units of 0.1, and comes back as 2.
- Blank that's closed in by rounding to a unit is a hole like any other, so a least area may fill it.
- A drawing with no ink has no unit that's too fine.
- A nib is too thin for a border if rounding could wipe it out, even if the grid leaves it some area. That can apply to a drawing of one stroke whose outline is accepted.
- In a drawing, the tip of a taper is judged by the coarsest grid's spacing. A turn's tolerance is still judged by the stroke's own.
- A page of 1,000 turning strokes of 100 poses each is accepted by default, and takes seconds, with or without a unit. So is a simple mark whose outline crosses itself again and again, as where a pen rests, slides along its own side or goes over its own path.
