import random { Rng }
import ../geometry/grid { signed_area }
import ../tests/helpers { box }

fn layers_of(contours: [List<Node>]) -> List<Layer> {
  contours.map(contour => Layer { contours: [contour] })
}

// They're near copies of a few triangles, so most of their crossings are hidden.
fn random_pile(edit rng: Rng) -> List<List<Node>> {
  (unit, blur) = [(4, 3), (1000, 30), (1 << 50, 9)][rng.below(3)]
  originals = List.filled_by(rng.between(1, 3), _ => {
    List.filled_by(3, _ => Node { x: rng.between(-3, 3) * unit, y: rng.between(-3, 3) * unit })
  })

  List.filled_by(rng.between(1, 40), _ => {
    tips = originals[rng.below(originals.size)].map(tip => {
      tip.plus(Node { x: rng.between(-blur, blur), y: rng.between(-blur, blur) })
    })

    if signed_area(tips[0], tips[1], tips[2]) < 0 { tips.reversed() } else { tips }
  })
}

test "ink that's merged in parts has just the border that one pass finds" (seed: u64) {
  var rng = random.new(seed)
  (pile, coarseness) = (random_pile(edit rng), Coarseness { whole: [1, 4][rng.below(2)] })
  allowance = Allowance { crossings: 1_000_000 }
  whole = overlay_of(Corners.of(pile), coarseness, allowance)
  expect united(layers_of(pile), coarseness, allowance).sides.map(side => (side.start, side.next))
    == whole.sides.map(side => (side.start, side.next))
}

fn lattice(count: Size) -> List<List<Node>> {
  List.filled_by(count, index => box(-1, 2 * index, 2 * count, 2 * index + 1))
    + List.filled_by(count, index => box(2 * index, -1, 2 * index + 1, 2 * count))
}

test "a tangle that's hidden is still refused if its parts would take too much memory" {
  layers = layers_of(lattice(30) + [box(-9, -9, 99, 99)])
  expect united(layers, same_grid, Allowance { crossings: 3600 }).sides.size == 4
  expect united(layers, same_grid, Allowance { crossings: 10 }) fails TooManyCrossings {}
}

test "the hidden crossings of ink that can't be divided are limited too" {
  layers: List<Layer> = [Layer { contours: lattice(30) + [box(-9, -9, 99, 99)] }]
  expect united(layers, same_grid, Allowance { crossings: 3600 }).sides.size == 4
  expect united(layers, same_grid, Allowance { crossings: 1000 }) fails TooManyCrossings {}
}
