// Inverts a distribution, by searching the floats.

// Finds the least float above 0 that passes a test, given that all from there up to `top` do.
// Positive floats are in the same order as their bits, so this takes at most 63 steps.
pub fn first_where<E>(top: F64, passes: fn(F64) -> Bool fails E) -> F64 fails E {
  var low: u64 = 0, high = top.bits()
  while high - low > 1 {
    middle = low + (high - low) / 2
    if passes(F64.from_bits(middle)) { high = middle } else { low = middle }
  }

  F64.from_bits(high)
}
