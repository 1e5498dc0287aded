import big { Integer }
import random { Rng }
import ./coarseness { same_grid }

fn edge(from: (Int, Int), to: (Int, Int)) -> Edge {
  Edge { from: Node { x: from.0, y: from.1 }, to: Node { x: to.0, y: to.1 } }
}

test "edges cross at an exact point, which rounds to the nearest node" {
  crossing = crossing_of(edge((-1, 1), (11, 1)), edge((1, -1), (4, 8))) else panic("they cross")
  five_thirds = Position { node: Node { x: 1, y: 1 }, x_part: 2, per: 3 }
  expect crossing.compare(five_thirds) == 0 and not crossing.is_node()
  expect crossing.rounded(same_grid) == Node { x: 2, y: 1 }
  expect crossing.rounded(Coarseness { whole: 4 }) == Node { x: 0, y: 0 }
}

test "edges that only touch, overlap or miss each other don't cross" {
  other = each(edge((2, 0), (2, 5)), edge((1, 0), (9, 0)), edge((5, -1), (5, 1)))
  expect crossing_of(edge((0, 0), (4, 0)), other) is none
  expect crossing_of(other, edge((0, 0), (4, 0))) is none
}

test "halves round up, on either side of 0" {
  halves = Position { node: Node { x: -3, y: 2 }, x_part: 1, y_part: 1, per: 2 }
  expect halves.rounded(same_grid) == Node { x: -2, y: 3 }
  expect Position { node: Node { x: -6, y: 6 } }.rounded(Coarseness { whole: 4 })
    == Node { x: -1, y: 2 }
}

// It passes within a spacing or two of the origin, so crossings are often in the same cell.
fn random_edge(edit rng: Rng) -> Edge {
  size = [3, 1 << 20, (1 << 53) - 1][rng.below(3)]
  (x, y) = (rng.between(-size, size), rng.between(-size, size))
  edge((x, y), (rng.between(-1, 1) - x, rng.between(-1, 1) - y))
}

// How far a position is from a node, in x and in y, times its `per`.
fn offset(position: Position, node: Node) -> (Integer, Integer) {
  per = Integer.from_i128(position.per)
  (
    per.mul_int(position.node.x - node.x).add(Integer.from_i128(position.x_part)),
    per.mul_int(position.node.y - node.y).add(Integer.from_i128(position.y_part)),
  )
}

test "sides and order agree with big integers, at any size" (seed: u64) {
  var rng = random.new(seed), crossings = List<Position>()
  edges = List.filled_by(5, _ => random_edge(edit rng))
  for one in edges {
    for other in edges {
      crossing = crossing_of(one, other) else continue
      expect crossing.side_of(one) == 0 and crossing.side_of(other) == 0
      crossings.push(crossing)
    }
  }

  for crossing in crossings {
    for line in edges {
      (x, y) = offset(crossing, line.from)
      area = y.mul_int(line.to.x - line.from.x).sub(x.mul_int(line.to.y - line.from.y))
      expect crossing.side_of(line) == area.sign()
    }

    for other in crossings {
      (x, y) = offset(crossing, crossing.node)
      (other_x, other_y) = offset(other, crossing.node)
      (per, other_per) = (Integer.from_i128(crossing.per), Integer.from_i128(other.per))
      by_x = x.mul(other_per).compare(other_x.mul(per))
      by_y = y.mul(other_per).compare(other_y.mul(per))
      expect crossing.compare(other).sign() == if by_x != 0 { by_x } else { by_y }
    }
  }
}
