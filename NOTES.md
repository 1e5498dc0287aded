# Notes

## Open questions about the spec
- **How does the nib get from one pose to the next?** The spec doesn't say. Here its position, angle and scale each change at a steady rate. Angles aren't wrapped, so going from 0 to 2π is a full turn, and going from 350° to 10° turns back by 340°.
- **What is "exact" for a nib whose corners aren't integers?** Floats can't hold such a sum exactly. Here the nib is rounded once, to about 15 digits of the stroke's reach, and the outline is exactly that nib's.
- **Is a line a nib?** Here it isn't, since it has no inside for the filled result to include. A very thin rectangle will do.

## Rules that must always hold
1. The filled outline includes the nib at every pose that I gave.
2. Retracing a stroke, or crossing it, never cuts a hole in it.
3. With integer positions and a fixed nib, the outline is exact.
4. A stroke that never moves or changes returns the nib itself.
5. When the nib turns, the ink is within my tolerance of the true mark: none is farther out, and no part of the mark is farther from ink.
6. Input that can't be drawn is refused with a reason, and never crashes my program.
