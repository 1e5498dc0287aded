test "a float is split with no loss" (value: F64) {
  if not value.is_finite() { return }
  (digits, shift) = split(value)
  expect F64(digits).ldexp(shift - 1074) == value
}

expect split(5e-324) == (1, 0)
expect split(-F64.smallest_normal()) == (-(1 << 52), 0)
expect exact_product(-3.0, 0.5) == Integer.from_int(-3).shl(2 * 1074 - 1)
