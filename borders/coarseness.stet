// How many times as large one grid's spacing is as another's. A caller's unit needn't be a whole
// number of spacings, so this keeps the fraction too, exactly.

import ../geometry/grid { Grid, Node }

// A float that's at least 1 is a whole number of such parts.
const parts_in_one = 1 << 52

// It's `whole + parts / parts_in_one`.
pub data Coarseness { whole: Int, parts: Int = 0 } where whole >= 1 and 0 <= parts < parts_in_one

pub const same_grid = Coarseness { whole: 1 }

// Spacings are powers of two, so this is a whole number.
pub fn Coarseness.between(fine: Grid, coarse: Grid) -> Coarseness {
  whole = (coarse.spacing / fine.spacing).to_int() else panic("the nib spans a spacing")
  Coarseness { whole }
}

// Returns how many of the grid's spacings a unit is. This is none if the unit is so large that the
// whole grid is within half of it of (0, 0).
pub fn Coarseness.of_unit(unit: F64, grid: Grid) -> Coarseness? {
  require unit >= grid.spacing

  // The spacing is a power of two, so none of this rounds.
  ratio = unit / grid.spacing
  whole = try ratio.floor().to_int(1, 1 << 54)
  parts = ((ratio - ratio.floor()) * F64(parts_in_one)).to_int() else panic("it's a fraction")
  Coarseness { whole, parts }
}

pub fn Coarseness.is_whole(self) -> Bool { @parts == 0 }

fn Coarseness.in_parts(self) -> i128 { i128(@whole) * parts_in_one + @parts }

// Takes a length on the coarser grid to the finer one, and rounds it down.
pub fn Coarseness.times(self, length: i128) -> i128 {
  claim 0 <= length * @in_parts() - result * parts_in_one < parts_in_one

  if @is_whole() { return length * @whole }
  (high, low) = (length.floor_div(parts_in_one), length.floor_mod(parts_in_one))
  length * @whole + high * @parts + low * @parts / parts_in_one
}

// Returns the node of the coarser grid that's nearest to one of the finer. Halves round up.
pub fn Coarseness.nearest(self, node: Node) -> Node {
  spec cell = @in_parts()
  claim -cell <= 2 * (node.x * parts_in_one - result.x * cell) < cell
  claim -cell <= 2 * (node.y * parts_in_one - result.y * cell) < cell

  Node { x: @nearest_multiple(node.x), y: @nearest_multiple(node.y) }
}

fn Coarseness.nearest_multiple(self, coordinate: Int) -> Int {
  Int((i128(coordinate) * (2 * parts_in_one) + @in_parts()).floor_div(2 * @in_parts()))
}

// Whether a node of the finer grid is on the coarser one too.
pub fn Coarseness.divides(self, node: Node) -> Bool {
  [node.x, node.y].all(coordinate => i128(coordinate) * parts_in_one % @in_parts() == 0)
}
