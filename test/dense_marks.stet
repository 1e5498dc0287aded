// Runs large marks that are simple, though their outlines cross again and again inside the ink.

import math { pi, tau }
import penstroke { Nib, Pose, Shape, Stroke, border }
import random
import vectors { vec2 }
import ../tests/figures { area_of, ellipse, thin_chisel }
import ./large_borders { WrongBorder, run }

fn round_nib(corner_count: Size) -> Nib { Nib(ellipse(corner_count, 1.0, 1.0)) }

// Each wave starts and ends slowly, where the jitter spins a nib that follows the pen's direction.
fn tablet_page(count: Size) -> List<Stroke> {
  var rng = random.new(1)
  List.filled_by(count, wave => {
    places = List.filled_by(100, index => {
      along = (1.0 - (pi * F64(index) / 99.0).cos()) / 2.0
      vec2(F64(wave % 40), F64(wave / 40)) * 20.0
        + vec2(15.0 * along, 3.0 * (tau * along).sin())
        + vec2(rng.normal(), rng.normal()) * 0.01
    })

    var poses = List<Pose>(), angle = 0.0
    for index, place in places {
      move = places[max(index, 1)] - places[max(index, 1) - 1]
      heading = move.y.atan2(move.x)
      angle = heading + tau * ((angle - heading) / tau).round()
      poses.push(Pose { x: place.x, y: place.y, angle })
    }

    Stroke { nib: round_nib(32), poses }
  })
}

// Each lap differs from the others only by rounding.
fn laps(count: Size) -> List<Pose> {
  List.filled_by(100 * count + 1, index => {
    phase = F64(index) * tau / 100.0
    Pose { x: 20.0 * phase.cos(), y: 20.0 * phase.sin(), angle: 0.3 }
  })
}

data TooSlow { drawing: Text }

// Each of these borders takes about a second, so the limit leaves room for a slow machine.
fn quick_border(name: Str, strokes: [Stroke]) -> List<Shape> {
  started = Clock.monotonic()
  shapes = border(strokes, tolerance: 0.01)
  time = Clock.monotonic() - started
  Console.print("{name}: {time.ms()} ms")
  if time > 30s { fail TooSlow { drawing: name } }
  shapes
}

// Each goes over one path hundreds of times, and is listed with the number of holes that it leaves.
fn retraced_drawings() -> List<(Text, List<Stroke>, Int)> {
  circle = laps(300)
  eight = circle.map(pose => Pose { ..pose, y: pose.x * pose.y / 20.0 })
  turning = List.filled_by(circle.size, at => Pose { ..circle[at], angle: F64(at) * tau / 100.0 })
  spin: List<Pose> = [Pose { x: 0.0, y: 0.0 }, Pose { x: 0.0, y: 0.0, angle: 8.0 * tau }]
  passes = List.filled_by(300, lap => Stroke {
    nib: thin_chisel(),
    poses: copy circle[100 * lap..=100 * (lap + 1)],
  })

  [
    ("a stroke for each lap", passes, 1),
    ("a figure of eight", [Stroke { nib: thin_chisel(), poses: eight }], 2),
    ("laps of a turning nib", [Stroke { nib: thin_chisel(), poses: turning }], 1),
    ("laps of a round nib", [Stroke { nib: round_nib(32), poses: circle }], 1),
    ("a spin in place", [Stroke { nib: round_nib(64), poses: spin }], 0),
  ]
}

fn is_the_ring(shapes: [Shape]) -> Bool {
  shapes is [ring]
    and ring.holes is [hole]
    and (area_of(ring.outer) + area_of(hole) - 263.833047).abs() <= 1e-6
}

fn main() {
  for (name, strokes, holes) in retraced_drawings() {
    if quick_border(name, strokes).map(shape => shape.holes.size) != [holes] {
      fail WrongBorder { drawing: name }
    }
  }

  if not is_the_ring(quick_border("300 laps", [Stroke { nib: thin_chisel(), poses: laps(300) }])) {
    fail WrongBorder { drawing: "laps" }
  }

  for count in [100, 1000] {
    if run("{count} strokes from a tablet", tablet_page(count)) != (count, 0) {
      fail WrongBorder { drawing: "tablet" }
    }
  }
}
