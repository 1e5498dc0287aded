// Runs drawings far larger than the other tests do, and prints how long each took.

import penstroke { Nib, Pose, Stroke, border }
import ../tests/figures { ellipse }

fn oval_nib(corner_count: Size) -> Nib { Nib(ellipse(corner_count, 2.0, 0.4, offset: 0.5)) }

// It has 1,000 words, each a row of loops that runs into the next, with a nib that keeps turning.
fn page(nib: Nib) -> List<Stroke> {
  List.filled_by(1000, word => Stroke {
    nib,
    poses: List.filled_by(100, index => {
      phase = F64(index) * (0.25 + 0.01 * F64(word % 7)) + F64(word)
      Pose {
        x: 50.0 * F64(word % 25) + 0.55 * F64(index) - 6.0 * phase.sin(),
        y: 30.0 * F64(word / 25) + (9.0 + 3.0 * (0.37 * phase).sin()) * phase.cos(),
        angle: 0.6 + 0.8 * (0.7 * phase).sin(),
        scale: 1.0 + 0.3 * (1.3 * phase).cos(),
      }
    }),
  })
}

// Long parallel lines, which start `gap` apart along the x axis.
fn hatching(count: Size, gap: F64, width: F64, height: F64) -> List<Stroke> {
  nib = oval_nib(4)
  List.filled_by(count, index => {
    x = gap * F64(index) - width / 2.0
    Stroke { nib, poses: [Pose { x, y: 0.0 }, Pose { x: x + width, y: height }] }
  })
}

// Each of its lines crosses all those that lean the other way.
pub fn lattice(count: Size) -> List<Stroke> {
  size = 30.0 * F64(count)
  hatching(count, 10.0, size, size) + hatching(count, 10.0, -size, size)
}

// Staggered hairlines that never touch, and that all lie within 1 of the same slanted line. At a
// unit of 1, each has to bend through the ends of as many others as there are lines.
pub fn bundle(count: Size) -> List<Stroke> {
  (nib, length) = (oval_nib(4), F64(count))
  List.filled_by(count, index => {
    x = F64(index)
    start = Pose { x, y: 0.37 * x + x / length, scale: 0.1 / length }
    Stroke { nib, poses: [start, Pose { ..start, x: x + length, y: start.y + 0.37 * length }] }
  })
}

pub data WrongBorder { drawing: Text }

// Returns how many shapes and holes the border has.
pub fn run(name: Str, strokes: [Stroke], unit: F64? = none) -> (Int, Int) {
  started = Clock.monotonic()
  shapes = border(strokes, tolerance: 0.01, unit: unit)
  corners = shapes.sum(shape => shape.outer.size + shape.holes.sum(hole => hole.size))
  Console.print("{name}: {corners} corners in {(Clock.monotonic() - started).ms()} ms")
  (shapes.size, shapes.sum(shape => shape.holes.size))
}

fn main() {
  // Each of the 40 lines is at least one shape, and each word has several loops.
  for corner_count in [4, 32] {
    (shapes, holes) = run("a page, with {corner_count} corners", page(oval_nib(corner_count)))
    if not (40 <= shapes <= 1000 and holes >= 3000) { fail WrongBorder { drawing: "page" } }
  }

  for unit in [1e-6, 0.025, 1.0] {
    (shapes, holes) = run("a page, at a unit of {unit}", page(oval_nib(4)), unit)
    if not (shapes >= 40 and holes >= 3000) { fail WrongBorder { drawing: "page in units" } }
  }

  // This would be refused if its bends counted as crossings.
  _ = run("a bundle, at a unit of 1", bundle(3000), 1.0)

  if run("200,000 long lines", hatching(200_000, 10.0, 3e6, 3e6)) != (200_000, 0) {
    fail WrongBorder { drawing: "lines" }
  }

  if run("360,000 crossings", lattice(300)) != (1, 299 * 299) {
    fail WrongBorder { drawing: "lattice" }
  }
}
