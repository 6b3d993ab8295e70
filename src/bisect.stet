// Finds where a test stops passing. It has to pass up to some point, and fail from there on.

// Returns the last number from `low` to `high` that passes, or `low` if none after it does.
pub inline fn last_where(low: Int, high: Int, passes: fn(Int) -> Bool) -> Int {
  var found = low, most = high
  while found < most {
    // This is the middle, rounded up, and can't overflow.
    middle = (found | most) - ((found ^ most) >> 1)
    if passes(middle) { found = middle } else { most = middle - 1 }
  }

  found
}

// Returns the highest finite float that passes, or the lowest if none does. Going by their bits
// takes 64 steps, however large or small the answer is.
pub inline fn highest_where(passes: fn(F64) -> Bool) -> F64 {
  last = Int(F64.max_value().bits())
  float_at(last_where(-last, last, at => passes(float_at(at))))
}

inline fn float_at(position: Int) -> F64 {
  size = F64.from_bits(u64(position.abs()))
  if position < 0 { -size } else { size }
}

test "finds the last number that passes" (last: Int) {
  expect last_where(Int.min_value(), Int.max_value(), number => number <= last) == last
  expect last_where(-3, 4, number => number <= last) == last.clamp(-3, 4)
}

test "finds the highest float that passes" {
  highest = each(-1e300, -1.5, 0.0, 1e-300, 0.1, F64.max_value())
  expect highest_where(number => number <= highest) == highest
}
