# Notes

## Open questions about the spec
- **How does the nib get from one pose to the next?** The spec doesn't say. Here its position, angle and scale each change at a steady rate. Angles aren't wrapped, so going from 0 to 2π is a full turn, and going from 350° to 10° turns back by 340°.
- **What is "exact" for a nib whose corners aren't integers?** Floats can't hold such a sum exactly. Here the nib is rounded once, to about 15 digits of the stroke's reach, and the outline is exactly that nib's.
- **What if the nib is too thin for floats to show at the stroke's reach?** The result couldn't include it. Here the stroke is refused, and the nib isn't thickened.
- **May a turn's ink fall short of the true mark?** Here it may, by the tolerance, so two passes that barely overlap can leave blank slivers between them. The alternative is to err outward, which would ink more than the nib touched.
- **Is a line a nib?** Here it isn't, since it has no inside for the filled result to include. A very thin rectangle will do.

## Rules that must always hold
1. The filled outline includes the nib at every pose that I gave.
2. Retracing a stroke, or crossing it, never cuts a hole in it.
3. With integer positions and a fixed nib, the outline is exact.
4. A stroke that never moves or changes returns the nib itself.
5. When the nib turns, the ink is within my tolerance of the true mark: none is farther out, no part of the mark is farther from ink, and nothing is blank that's deeper than that inside one pass of the nib.
6. A nib, a pose or a tolerance that makes no sense is refused with a reason, and never causes a panic.

## Other rules
- A nib's corners are kept counterclockwise (with y up), starting from the first that was given. So a still stroke of a clockwise nib returns its corners in the opposite order.
- A nib's repeated corners are dropped. One on a straight side is kept, even if rounding dents it by up to about 1e-14 of the nib's largest coordinate, and a nib that's a line to within rounding has no area. A nib whose corners are all integers below 2^52 is judged exactly.
- An angle that's a multiple of the float nearest to π/2 counts as exactly that many quarter turns. So an angle is only good to about 15 digits, whatever the tolerance.
- No poses give no contours. Nor does a nib that moves at a scale of 0, but a still one at that scale gives its corners, all at one point.
- A moving stroke is refused if rounding leaves the nib with no area at some pose whose scale isn't 0. The tip of a taper is let off: that's a pose below the stroke's largest scale, where the whole nib is within the tolerance (or 1,024 grid spacings) of its position.
- A stroke that reaches beyond about 2e307 from the origin is refused as too large.
