// Multiplies floats with nothing rounded.

import big { Integer }

// In units of the smallest float, squared. This avoids `Integer.mul`, whose recursion isn't proved
// to fit on the stack.
pub fn exact_product(a: F64, b: F64) -> Integer {
  ((a_digits, a_shift), (b_digits, b_shift)) = (split(a), split(b))
  Integer.from_i128(i128(a_digits) * b_digits).shl(a_shift + b_shift)
}

// A finite float is the smallest one times `digits << shift`. This returns those two numbers.
fn split(value: F64) -> (Int, Int) {
  bits = value.bits()
  (exponent, fraction) = (Int((bits >> 52) & 0x7ff), Int(bits & ((1 << 52) - 1)))
  digits = if exponent == 0 { fraction } else { fraction + (1 << 52) }
  (if value < 0.0 { -digits } else { digits }, max(exponent - 1, 0))
}
