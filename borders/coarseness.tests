import ../geometry/grid { integer_grid }

fn coarseness(unit: F64) -> Coarseness {
  Coarseness.of_unit(unit, integer_grid) else panic("the unit is small enough")
}

test "a unit is kept to its last digit" {
  expect coarseness(2.5) == Coarseness { whole: 2, parts: 1 << 51 }
  expect coarseness(1.0 + F64.epsilon()) == Coarseness { whole: 1, parts: 1 }
  expect Coarseness.of_unit(1.5e-323, Grid.covering(1e-320)) == Coarseness { whole: 3 }
}

test "a unit has no coarseness once the whole grid would round to its origin" {
  corner = Node { x: 1 << 53, y: -(1 << 53) }
  expect coarseness(1.0.ldexp(54)).nearest(corner) == Node { x: 1, y: 0 }
  expect Coarseness.of_unit(1.0.ldexp(54).nextafter(1e99), integer_grid) is none
  expect Coarseness.of_unit(F64.max_value(), Grid.covering(1e-300)) is none
}

test "halves round up, on either side of 0, and what just misses one doesn't" {
  expect coarseness(2.0).nearest(Node { x: -3, y: 3 }) == Node { x: -1, y: 2 }
  expect coarseness(2.0.nextafter(3.0)).nearest(Node { x: -3, y: 3 }) == Node { x: -1, y: 1 }
  expect coarseness(2.0.nextafter(1.0)).nearest(Node { x: -3, y: 3 }) == Node { x: -2, y: 2 }
}

test "a length is rounded down, however many digits it has" {
  expect coarseness(2.5).times(3) == 7 and coarseness(2.5).times(-3) == -8
  long = (i128(1) << 110) - 1
  expect coarseness(1.0 + F64.epsilon()).times(long) == long + (1 << 58) - 1
}

test "a node is on the coarser grid just if both its coordinates are" {
  expect coarseness(2.5).divides(Node { x: -5, y: 10 })
  expect not coarseness(2.5).divides(each(Node { x: 5, y: 3 }, Node { x: -2, y: 0 }))
}
