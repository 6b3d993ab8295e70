fn cell(a: Size, b: Size) -> F64 { F64((a * b + a + b) % 19 - 9) }

fn filled(size: Size) -> Symmetric {
  var matrix = Symmetric.zeros(size)
  for a in 0..size {
    for b in 0..=a { matrix.set(b, a, cell(a, b)) }
  }

  matrix
}

// The largest size is cut into runs and blocks.
test "products and totals match the plain sums" {
  size = each(0, 1, 7, 8, 9, 19, 267)
  matrix = filled(size)
  vector = List.filled_by(size, i => F64(i % 7 - 2))
  var product = List.filled(size, 0.0), sum = 0.0, squares = 0.0
  for a in 0..size {
    for b in 0..size {
      product[a] += cell(a, b) * vector[b]
      sum += cell(a, b)
      squares += cell(a, b) * cell(a, b)
    }
  }

  expect matrix.times(vector) == product
  expect matrix.sum_and_squares() == (sum, squares)
}

test "a strip has its columns' cells, on both sides of the diagonal" {
  size = each(1, 19, 267)
  matrix = filled(size)
  for column in 0..size by 5 {
    strip = matrix.strip(column / lanes)
    for row in 0..size {
      expect strip[row / lanes][row % lanes][column % lanes] == cell(row, column)
    }
  }
}
