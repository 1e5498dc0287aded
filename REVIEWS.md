# Reviews

## 2027-01-08, of cb64c19
I found one bug, which is small and needs large coordinates. Below, the nib is the square (-1, -1), (1, -1), (1, 1), (-1, 1), the tolerance is 0.01, the angle 0 and the scale 1, unless given. The chisel is 3 by 0.3, about (0, 0).

### What I tried
I called the library from a program of my own, and checked its answers in Python.
- 50,000 small drawings full of ties, tapers and turns, with and without units and pinholes, shuffled and repeated. I checked the rules on shapes, contours and pinholes in exact arithmetic, and compared the ink with the outlines.
- 200,000 borders at sizes from 1e-321 to just under 2^52, with units from about one spacing to far beyond the drawing. All were tidy, and nothing panicked.
- 5,900 random strokes, most of them turning, against samples of the true mark. All kept to the tolerance.
- 100,000 nibs with dents, spikes, repeats and corners on their sides. All were judged rightly.
- About 25 pages of 1,000 turning strokes, most with a tablet's jitter, and with nibs of 4 to 256 corners. All were accepted, in 1 to 15 seconds. I also timed spins, stars, rings, 300,000 dots and 500,000 lines.

### Bug: an integer border isn't exact if it had a pinhole whose corners weren't integers
**Input.** Take the border of these three strokes, with a least area of 100.
1. The nib (0, 0), (100000000, 0), (100000000, 99999999), still at (0, 0).
2. The nib (1, 1), (1, 3), (-1, 3), still at (0, 0).
3. The square through (0, 100), (10, 100), (3, 109), (0, 100). Its one hole is filled.

**Right answer.** Three shapes that don't touch, of which the last is stroke 1's triangle. The nibs are fixed, they and the positions are integers, and so is every true corner of the border that's asked for. README.md, and rule 10 of NOTES.md, say that such a border is exact. The triangle does come back right without stroke 3.

**What it did.** The last shape is (0, 0), (100000000, 0), (100000000, 99999999), (1, 1). That fourth corner is 7e-9 outside the ink, and makes the triangle touch stroke 2's shape. Every number is an integer, so the answer looks exact. A drawing like it was right at 1e7, and wrong at 1e9.

### For the owner to decide
The written rules allow each of these, or name it as a gap. Those that a user is likeliest to meet come first.
1. **Rows that just touch can come apart, even if they're level.** A square nib of ±0.15, from (0, 0) to (10, 0) and from (0, 0.3) to (10, 0.3), gives two shapes, 4e-15 apart. Thirty such rows give 24 shapes, so a cutter would slice through a solid fill. A least area doesn't help. At a unit of 0.02 the seam is a whole unit wide, from 7 to 8. The gap is in the outlines too, but README.md only warns of slanted sides.
2. **A slanted line that's wider than the unit can vanish.** At a scale of 0.012 and a unit of 0.025, a stroke from (0, 0) to (100, 100) gives no shapes, though it's 1.36 units wide and 141 long. Rounding each corner to the nearest unit calls for that, but README.md only warns of detail that's finer than a unit.
3. **Crossings inside the ink can refuse a simple mark that needs little memory.** Take a pen that rests for 4,000 samples, as the chisel at an angle of 0.3, with a normal jitter of 0.01 in x and y. It's refused for its crossings after 11 seconds, in under 50 MB. So is a round nib of radius 1 and 64 corners that spins in place, at a tolerance of 0.001. That takes 21 seconds for 4 turns, and 76 for 16, where README.md gives about 25.
4. **A unit can lose a large solid shape that a least area made.** At a scale of 0.2, a stroke through (0, 0), (8, 0), (8, 8), (0, 8), (0, 0), with a least area of 100, gives a solid square 8.4 wide. At a unit of 1 it gives no shapes.
5. **A decimal unit can fill a hole of just the least area.** The nib (0, 0), (3, 0), (3, 3), (0, 3), through (0, 0), (6, 0), (6, 6), (0, 6), (0, 0), leaves a 3 by 3 hole. A least area of 9 keeps it with no unit, or at 0.1, and fills it at 0.3, where it would be 10 by 10.
6. **At a unit of 1, a distant stroke decides whether a hole is filled** (NOTES.md's first question). Strokes through (0, 0), (10, 0), (10, 10), (0, 10), (0, 0) and from (0.4, 0) to (0.4, 10), with a least area of 64, give no hole. Add a still one at (50.5, 0), and the hole comes back, 8 by 8.
7. **Some work has no limit.** The bundle of hairlines in test/large_borders.stet, with 20,000 of them, took 67 seconds at a unit of 1. Steps are only limited for each stroke, so 16 strokes of two poses, at a tolerance of 2e-11, took 1.6 GB, and that grows with each stroke.
8. **A lifted pen can refuse a drawing** (NOTES.md's second question). A stroke that inks the square at (0, 0), and then goes to (1e7, 0) at a scale of 0, is refused at a unit of 2e-9. That's over a billionth of its ink's reach.

## 2027-01-08, of 0962fa7
The code hasn't changed since the review above, so I looked where that one didn't. I found two bugs in large borders, and a rule in NOTES.md that's false. None gives ink that's outside the tolerance. The defaults and the chisel are as above.

### What I tried
I added the library to a project of my own, built that with `stet build`, and checked its answers in Python and C. README.md's example and the demo both build and run.
- A hill-climbing search for the turn with the worst error, over 1.9 million strokes, including ones at the finest tolerance allowed. At sampled points, the worst was 0.501 of the tolerance, both outward and inward. The only exceptions were tapers too thin for floats, which NOTES.md lets off.
- 30,000 strokes, each drawn once and then retraced. Each border was one shape, and retracing never gave a hole to one that had none.
- About 50,000 integer strokes with a known border, at quarter turns and up to 2^51 from the origin. All that were accepted were exact. The 0.5% that were refused as too thin had nibs under 4 spacings wide.
- The least `max_crossings` for each of 2,300 drawings. Shuffling, repeating the strokes and adding a unit never changed it.
- About 90 pages, most with a nib that follows the pen's direction. I also timed many laps of one path, finely sampled lines, 100,000 nested rings, a checkerboard and nibs of up to a million corners. Outlines at the default limit on steps stayed under 650 MB.

### Bug 1: a page of 1,000 turning strokes of 100 poses can be refused by default
**Input.** The nib is a regular polygon of 32 corners and radius 1. For w from 0 to 999, stroke w is a wave that starts and ends slowly, as a hand's does. Pose i, from 0 to 99, has u = (1 - cos(πi / 99)) / 2, and is at x = 20 (w mod 40) + 15u and y = 20 floor(w / 40) + 3 sin(2πu). Add a normal jitter of 0.01 to each x and y. Each angle is the `atan2` of the move into that pose, or out of it for pose 0, with whole turns added to keep it near the last, as README.md advises.

**Right answer.** 1,000 shapes with no holes. The last rule in NOTES.md says that such a page is accepted by default, and so did the ticket for borders. That ticket only asks to refuse a tangle that would run out of memory.

**What it did.** It failed with `too_many_crossings` after about 14 seconds, for each of four seeds. With `max_crossings` at 100,000,000, it gives those shapes in 26 seconds and 250 MB. Without the jitter, or at a fixed angle, it takes a second. A nib of 16 corners is refused at a jitter of 0.05, but the chisel and two oval nibs were accepted. So item 3 above can break a written rule.

### Bug 2: going around one circle many times takes minutes
**Input.** Take the border of one stroke of the chisel, at a fixed angle of 0.3. Pose i, from 0 to 30,000, is at (20 cos t, 20 sin t), where t = i × 2π / 100 in floats. That's 300 laps, as from a cutter's repeated passes, or a rosette that's run on long after it closes.

**Right answer.** One ring, in seconds. README.md says that the default limit of 10,000,000 crossings takes about 25 seconds, and this stroke is within that limit. Its outline takes under 0.1 seconds. So does its border if i is taken mod 100, which only moves the poses by rounding.

**What it did.** It gave one ring after 103 seconds, and 121 on a second run. With 1,000 laps, it ran for 161 seconds and then failed with `too_many_crossings`. With the angle at t, 100 laps took 43 seconds.

### Bug 3: a turn's ink does err outward
**Input.** Take the outline of the nib (4, 0), (6, -1), (6, 1), turning from 0 to 2π at (0, 0), at a tolerance of 0.1.

**Right answer.** No ink within 4 of (0, 0), since the nib never comes nearer. NOTES.md says that a turn's ink "may fall short by the tolerance, and doesn't err outward".

**What it did.** It inks (0, 3.99), and comes within 3.984 of (0, 0). Other strokes put ink half the tolerance outside the true mark. Rule 5 and README.md allow that, so it may be the sentence that's wrong. It matters to an engraver who relies on it to keep clear of an edge.

### For the owner to decide
**A straight line with a fixed nib can be refused for its crossings.** This is the gap in item 3 above, with no jitter and no turn. Hold the chisel at an angle of 0.3, and slide it along its long side, with pose i at i × 0.001 × (cos 0.3, sin 0.3), for i from 0 to 10,000. The border is refused after 8 seconds, in 5 MB, though the mark is a plain bar. With 1,001 poses that are 0.01 apart, it's accepted, but the bar has 208 corners.
