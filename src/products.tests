import random

// Products of small whole numbers are exact, in whatever order they're added.
fn expect_plain_sums(size: Size, length: Size, first_band: Size, seed: u8) {
  var rng = random.new(seed)
  series = List.filled_by(size, _ => List.filled_by(length, _ => F64(rng.between(-9, 9))))
  var panels = Panels.new(size, length + 4), matrix = Symmetric.zeros(size)
  panels.steps = length.ceil_div(periods_per_step)
  for i, one in series {
    edit panel = panels.items.chunk(i / lanes, panels.stride)
    for at, item in one + [7.0, 7.0] { panel[1 + at / 3][at % 3][i % lanes] = item / 2.0 }
  }

  for band in 0..matrix.band_count() {
    seal(edit panels.items.chunk(band, panels.stride), length, [2.0; lanes])
  }

  for _ in 0..2 { add(edit matrix, panels, first_band, matrix.band_count()) }
  for a in 0..size {
    for b in 0..=a {
      var sum = 0.0
      for at in 0..length { sum += series[a][at] * series[b][at] }
      expect matrix.at(a, b) == if a >= first_band * lanes { 2.0 * sum } else { 0.0 }
    }
  }
}

// These sizes fall short of a panel, fill it exactly and spill into the next.
test "the products match the plain sums" (seed: u8) {
  expect_plain_sums(each(0, 1, 7, 8, 9, 19), each(0, 1, 5, 6, 13), 0, seed)
}

test "a matrix that's cut into parts gets each product once" {
  expect_plain_sums(each(130, 177, 200), 4, each(0, 3), 1)
}
