test "a matrix times a vector" {
  matrix = Matrix.filled_by(2, (row, column) => F64(2 * row + column + 1))
  expect matrix.times([10.0, 1.0]) == [12.0, 34.0]
}
