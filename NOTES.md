# Notes

## Open questions
None.

## Rules that must always hold
1. The filled outline includes the nib at every pose that I gave, apart from the end of a taper that's too thin for floats to show.
2. Retracing a stroke, or crossing it, never cuts a hole in it.
3. With integer positions and a fixed integer nib, any outline that I get is exact, however large the numbers. So is any border of such strokes, if the true corners that are left once its pinholes are filled are all integers, unless a unit other than 1 rounds them.
4. A still stroke that's accepted returns the nib itself, and unless its scale is 0, that has an inside and runs counterclockwise.
5. When the nib turns, the ink is within my tolerance of the true mark: none is farther out, no part of the mark is farther from ink, and nothing is blank that's deeper than that inside one pass of the nib.
6. No nib, pose, tolerance or drawing causes a panic. One that makes no sense is refused with a reason.
7. No stroke or drawing of an ordinary size is refused because of rounding. README.md gives those sizes.
8. In the very numbers that I get back, no contour of a border crosses or touches itself, and two contours meet only at single points, without crossing. The even-odd and nonzero rules fill a border alike.
9. Apart from rounding, closed seams and filled pinholes, a border encloses all of its strokes' ink, and nothing else. A stroke that's too thin for a border is refused, and never just left out.
10. Reordering the strokes, or listing one twice, changes no border. Nor does adding one with no poses, or whose scale is always 0.
11. Where nibs neither turn nor change size, ink merges along level or upright sides that touch, or that are less than one spacing of the coarsest grid apart, even within one stroke. An exact integer border keeps every gap.
12. With a unit, every coordinate that I get back is a whole number.
13. A unit loses no ink that's more than one unit inside the border that I'd get without it, with the same least area. Nor does it add any that's more than one unit outside, apart from holes that are filled once they're rounded. It may lose finer detail, even a whole dot, and a slanted line that's up to 1.42 units wide, however long it is.
14. No drawing is refused because its unit is coarse, and a billionth of the reach of its strokes with ink is never too fine. That reach counts their lifted poses too.

## Other rules
These are the ones that neither SPEC.md nor README.md gives.

- A nib's corners are kept counterclockwise (with y up), starting from the first that was given. So a still stroke of a clockwise nib returns its corners in the opposite order.
- A nib's repeated corners are dropped. One on a straight side is kept, even if rounding dents it by up to about 1e-14 of the nib's largest coordinate. A nib that's a line to within rounding has no area, and is never thickened. One whose corners are all integers below 2^52 is judged exactly.
- A nib whose corners aren't integers, once it's scaled and turned, is rounded once, and the outline is exactly that nib's.
- An angle is good to about 15 digits, and isn't refused just for its size. One that's a multiple of the float nearest to π/2 counts as exactly that many quarter turns, so most beyond 1e16 count as right angles.
- No poses give no contours. Nor does a nib that moves at a scale of 0, but a still one at that scale gives its corners, all at one point.
- The end of a taper is a pose below the stroke's largest scale, where the whole nib is within the tolerance (or 1,024 spacings) of its position. If it's too thin for floats, it counts as a lifted pen, however long it goes on. In a drawing, it's judged by the coarsest grid's spacing, though a turn's tolerance is still judged by the stroke's own.
- A stroke is refused as too large after a bad tolerance or pose, and before any other reason. Its reach is worked out in floats, so one that rounds up to 2^52 counts. So does a corner with a coordinate that large, even if it was dropped as a repeat. A nib whose own radius overflows a float is too large at any scale.
- A border's corners round to the nearest point of the grid, with halves going up. Rounding never opens a crack inside a stroke's ink, even where a thinner stroke lies on it.
- Seams are closed before holes are judged, and before a unit rounds anything.
- Blank that's closed in by several shapes, which meet only at points, isn't a hole, so a least area never fills it. Blank that's closed in by rounding to a unit is a hole like any other.
- A hole's area is that of the contour that I'd get back, taken exactly, with nothing off for its islands. But if filling them leaves an integer border exact, holes whose corners aren't integers are filled when either their true area, or their area with just their corners rounded, is less than the least.
- A unit counts as the exact value of its float. So 0.25 is a hair under 2.5 units of 0.1, and comes back as 2.
- A drawing with no ink has no unit that's too fine.
- The default limits accept a page of 1,000 turning strokes of 100 poses each, with or without a unit. They also accept a simple mark whose outline crosses itself again and again, as where a pen rests, slides along its own side or goes over its own path. Each takes seconds.
