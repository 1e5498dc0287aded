import random { Rng }
import ../geometry/grid { integer_grid }
import ../tests/figures { ellipse }
import ../tests/helpers { box, nodes, scaled }
import ../tests/model { exact_winding }

// At the smaller sizes, rounding often flattens the nib or turns it inside out.
fn random_poses(edit rng: Rng, size: F64) -> List<Pose> {
  var angle = 0.0
  List.filled_by(rng.between(2, 6), _ => {
    angle += [0.0, 0.1, 1.0][rng.below(3)] * rng.normal()
    scale = size * [0.0, 1.0, 1.0, rng.float()][rng.below(4)]
    Pose { x: size * rng.normal(), y: size * rng.normal(), angle, scale }
  })
}

test "slices fill just what the outline does, and none has negative ink" (seed: u64) {
  var rng = random.new(seed)
  (count, width) = (rng.between(3, 7), [1.0, 0.1][rng.below(2)])
  nib = Nib(ellipse(count, 1.0, width))
  size = [3, 10, 1000][rng.below(3)]
  (poses, tolerance) = (random_poses(edit rng, F64(size)), 0.1 * F64(size))

  // The model counts in eighths.
  outline = scaled(outline_on_grid(nib, poses, tolerance, integer_grid), 8)
  slices = Trail { nib, poses, tolerance, grid: integer_grid }.slices([0, 5, 1000][rng.below(3)])
    .map(slice => scaled(slice, 8))

  for _ in 0..300 {
    spot = (rng.between(-16 * size, 16 * size), rng.between(-16 * size, 16 * size))
    windings = slices.map(slice => exact_winding(slice, spot))
    expect windings.all(winding => winding >= 0)
    expect windings.any(winding => winding > 0) == (exact_winding(outline, spot) > 0)
  }
}

test "a nib that's inside out takes no ink from its slice" {
  corners = nodes([(0, 0), (0, 4), (4, 0)])
  faces =
    List.filled_by(3, at => Face { from: corners[at], to: corners[(at + 1) % 3], is_inked: false })
  cover = box(-1, -1, 9, 9)
  edges = List.filled_by(4, at => Edge { from: cover[at], to: cover[(at + 1) % 4] })
  expect slice_of(faces, edges, faces) == [cover]
}
