// Compares a hole's area with the least that's allowed, without the rounding of floats.

import big { Integer }
import ../geometry/grid { Node, signed_area }
import ../geometry/products { exact_product }
import ./position { Position }

// Returns the fewest halves of a square cell that make up an area.
pub fn in_half_cells(area: F64, cell_width: F64) -> Integer {
  exact_product(area, 2.0).div_rounded(exact_product(cell_width, cell_width), :ceiling)
    else panic("a cell has some width")
}

pub fn encloses_less(hole: [Node], half_cells: Integer) -> Bool {
  // The whole area fits, but the sum may wrap on its way around a long spiral.
  var doubled = i128(0)
  for index in 2..hole.size {
    doubled = doubled +% signed_area(hole[0], hole[index], hole[index - 1])
  }

  Integer.from_i128(doubled).compare(half_cells) < 0
}

// A true area is measured in cells that are 2^32 times as fine as the grid's.
const fine_bits = 32

pub fn in_fine_half_cells(area: F64, cell_width: F64) -> Integer {
  in_half_cells(area, cell_width.ldexp(-fine_bits))
}

// This is for a hole whose corners haven't been rounded.
pub fn truly_encloses_less(hole: [Position], fine_half_cells: Integer) -> Bool {
  true_area(hole).compare(fine_half_cells) < 0
}

// Returns the nearest number of halves of those cells. The corners are taken to far more places
// than that, so an area that's just the least isn't taken for less.
fn true_area(hole: [Position]) -> Integer {
  places = 128
  corners = hole.map(corner => {
    per = Integer.from_i128(corner.per)
    [(corner.node.x, corner.x_part), (corner.node.y, corner.y_part)].map(((whole, part)) => {
      per.mul_int(whole).add(Integer.from_i128(part)).shl(places).div_rounded(per, :floor)
        else panic("a denominator isn't 0")
    })
  })

  var doubled = Integer.from_int(0)
  for index, from in corners {
    to = corners[(index + 1) % corners.size]
    doubled = doubled.add(from[1].mul(to[0])).sub(from[0].mul(to[1]))
  }

  doubled.div_rounded(Integer.from_int(1).shl(2 * (places - fine_bits)), :half_even)
    else panic("a power of two isn't 0")
}
