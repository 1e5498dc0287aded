// Runs drawings on either side of the default limit on crossings. It takes about a minute, and
// 1.4 GB, so the gate leaves it out. Build it with `stet build slow/tangles.stet -o tmp/tangles`.

import penstroke { Stroke, border }
import ../test/large_borders { WrongBorder, lattice, run }

fn is_tangle(strokes: [Stroke]) -> Bool {
  _ = border(strokes, tolerance: 0.01) catch refusal { return refusal == :too_many_crossings }
  false
}

fn main() {
  if run("9,985,600 crossings", lattice(1580)) != (1, 1579 * 1579) {
    fail WrongBorder { drawing: "lattice" }
  }

  if not is_tangle(lattice(20_000)) { fail WrongBorder { drawing: "tangle" } }
}
