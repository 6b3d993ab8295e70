import random

test "a tile matches the plain sums" (seed: u8) {
  length = each(0, 1, 13)
  var rng = random.new(seed)

  // Products of small whole numbers are exact, in whatever order they're added.
  var a = List.filled(length, [0.0; lanes]), b = List.filled(length, [0.0; lanes])
  for at in 0..length {
    for k in 0..lanes {
      (a[at][k], b[at][k]) = (F64(rng.between(-9, 9)), F64(rng.between(-9, 9)))
    }
  }

  tile = multiply(a, b)
  for row in 0..lanes {
    for column in 0..lanes {
      expect tile[row][column] == List.filled_by(length, at => a[at][row] * b[at][column]).sum()
    }
  }
}
