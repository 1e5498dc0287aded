// Limits the crossings that are held at once, since a tangle can have too many for memory.

// How many more crossings may be held.
pub data Allowance { crossings: Int }

pub data TooManyCrossings {}

pub const no_crossings = Allowance { crossings: 0 }

pub fn Allowance.check(self, count: Size) fails TooManyCrossings {
  if count > @crossings { fail TooManyCrossings {} }
}

// This is for crossings that are kept from now on.
pub fn Allowance.spend(edit self, count: Size) fails TooManyCrossings {
  @check(count)
  @crossings -= count
}

// Returns what's left while some crossings are being held.
pub fn Allowance.less(self, count: Int) -> Allowance { Allowance { crossings: @crossings - count } }
