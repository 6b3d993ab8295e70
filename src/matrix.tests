import random

// These sizes fall short of a panel, fill it exactly and spill into the next.
test "cross products match the plain sums" (seed: u8) {
  size = each(0, 1, 7, 8, 9, 19)
  length = each(0, 1, 13)
  var rng = random.new(seed)

  // Products of small whole numbers are exact, in whatever order they're added.
  series = List.filled_by(size, _ => List.filled_by(length, _ => F64(rng.between(-9, 9))))
  products = cross_products(series, length)
  expect products.size == size
  for a in 0..size {
    for b in 0..size {
      var sum = 0.0
      for at in 0..length { sum += series[a][at] * series[b][at] }
      expect products.at(a, b) == sum
    }
  }
}

test "a matrix times a vector" {
  matrix = Matrix.filled_by(2, (row, column) => F64(2 * row + column + 1))
  expect matrix.times([10.0, 1.0]) == [12.0, 34.0]
}
