// Runs drawings on either side of the default limit on crossings. It takes a minute or two, and
// 2.4 GB, so the gate leaves it out. Build it with `stet build slow/tangles.stet -o tmp/tangles`.

import penstroke { Stroke, border }
import ../test/large_borders { WrongBorder, bundle, lattice, run }

fn is_tangle(strokes: [Stroke]) -> Bool {
  _ = border(strokes, tolerance: 0.01) catch refusal { return refusal == :too_many_crossings }
  false
}

fn main() {
  if run("9,985,600 crossings", lattice(1580)) != (1, 1579 * 1579) {
    fail WrongBorder { drawing: "lattice" }
  }

  if run("the same, at a unit of 0.025", lattice(1580), 0.025) != (1, 1579 * 1579) {
    fail WrongBorder { drawing: "lattice in units" }
  }

  // Its 200 million bends wouldn't fit in that memory if they were all kept.
  _ = run("a bundle, at a unit of 1", bundle(10_000), 1.0)

  if not is_tangle(lattice(20_000)) { fail WrongBorder { drawing: "tangle" } }
}
