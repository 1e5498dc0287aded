// Prints a sheet of strokes as an SVG picture, with borders drawn as lines below them.

import markup
import math { pi, tau }
import penstroke { Nib, Point, Pose, Stroke, border, outline }
import vectors { vec2 }

// A twentieth of a pixel is too little to see.
const tolerance = 0.05

fn chisel(width: F64, thickness: F64) -> Nib {
  (x, y) = (width / 2.0, thickness / 2.0)
  Nib([vec2(-x, -y), vec2(x, -y), vec2(x, y), vec2(-x, y)])
}

// Takes poses along a curve, whose time runs from 0 to 1.
fn sampled(count: Size, pose_at: fn(F64) -> Pose) -> List<Pose> {
  List.filled_by(count + 1, index => pose_at(F64(index) / F64(count)))
}

// A nib that's held at one angle makes thick and thin lines.
fn loops() -> List<Pose> {
  sampled(300, time => {
    phase = (5.0 * time - 0.5) * tau
    Pose {
      x: 70.0 + 660.0 * time - 52.0 * phase.sin(),
      y: 110.0 - 65.0 * phase.cos(),
      angle: -pi / 5.0,
    }
  })
}

// Two poses are enough for a ribbon, since the turn between them is cut into steps.
fn ribbon() -> List<Pose> {
  [Pose { x: 60.0, y: 260.0, angle: 0.3 * pi }, Pose { x: 740.0, y: 260.0, angle: 3.7 * pi }]
}

// This one swells from a point and tapers to another.
fn spiral() -> List<Pose> {
  sampled(200, time => {
    (phase, radius) = (2.6 * tau * time, 8.0 + 112.0 * time)
    Pose {
      x: 160.0 + radius * phase.cos(),
      y: 440.0 + radius * phase.sin(),
      angle: 0.7 * phase,
      scale: 4.0 * time * (1.0 - time),
    }
  })
}

fn zigzag() -> List<Pose> {
  [(330, 530), (360, 370), (420, 500), (480, 370), (510, 530)].map(((x, y)) => Pose {
    x: F64(x),
    y: F64(y),
    angle: -pi / 6.0,
  })
}

fn twist() -> List<Pose> {
  [Pose { x: 650.0, y: 450.0, angle: -0.6 }, Pose { x: 690.0, y: 450.0, angle: 1.5 }]
}

fn raised(poses: [Pose]) -> List<Pose> { poses.map(pose => Pose { ..pose, y: pose.y - 145.0 }) }

// A letter A, whose three strokes leave a hole between them.
fn letter() -> List<Stroke> {
  lines = [((60, 390), (150, 220)), ((150, 220), (250, 390)), ((50, 340), (270, 325))]
  lines.map(((from, to)) => Stroke {
    nib: chisel(34.0, 5.0),
    poses: [
      Pose { x: F64(from.0), y: F64(from.1), angle: -0.7 },
      Pose { x: F64(to.0), y: F64(to.1), angle: -0.4 },
    ],
  })
}

// SVG fills by the nonzero rule unless it's told otherwise. A stroke's contours go in one path.
fn path_of(contours: [List<Point>]) -> Html {
  commands = contours.map(contour => {
    corners = contour.map(corner => "{corner.x.to_fixed(3)},{corner.y.to_fixed(3)}")
    "M{corners.join(" ")}Z"
  })

  "<path d='{commands.join(" ")}'/>"
}

fn border_of(strokes: [Stroke]) -> Html {
  shapes = border(strokes, tolerance, min_hole_area: 1.0)
  path_of(shapes.flat_map(shape => shape.holes + [shape.outer]))
}

fn main() {
  paths: List<Html> = [
    path_of(outline(chisel(26.0, 2.0), loops(), tolerance)),
    path_of(outline(chisel(64.0, 2.0), ribbon(), tolerance)),
    path_of(outline(chisel(22.0, 4.0), spiral(), tolerance)),
    path_of(outline(chisel(30.0, 4.0), zigzag(), tolerance)),
    path_of(outline(chisel(170.0, 3.0), twist(), tolerance)),
  ]

  borders: List<Html> = [
    border_of([Stroke { nib: chisel(26.0, 2.0), poses: loops() }]),
    border_of(letter()),
    border_of([Stroke { nib: chisel(30.0, 4.0), poses: raised(zigzag()) }]),
    border_of([Stroke { nib: chisel(170.0, 3.0), poses: raised(twist()) }]),
  ]

  sheet: Html = """
    <svg xmlns="http://www.w3.org/2000/svg" viewBox="0 0 800 1020" fill="#1d2440">
    <rect width="800" height="1020" fill="#faf5e8"/>{paths}
    <g transform="translate(0 590)" fill="none" stroke="#b3261e">{borders}</g></svg>
    """

  Console.print(sheet.xml())
}
