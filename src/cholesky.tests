import math
import random

fn expect_solving_undoes(size: Size, seed: u8) {
  var rng = random.new(seed)

  // With so few items in each series, the matrix is singular until the diagonal is added.
  series = List.filled_by(size, _ => List.filled_by(5, _ => rng.normal()))
  products = Matrix.filled_by(size, (a, b) => math.dot(series[a], series[b]))
  added = List.filled_by(size, _ => 0.1 + rng.float())
  answer = List.filled_by(size, _ => rng.normal())
  product = List.filled_by(size, row => {
    var sum = added[row] * answer[row]
    for column in 0..size { sum += products.at(row, column) * answer[column] }
    sum
  })

  factored = factor(products, added) else panic("the matrix is positive definite")
  solved = factored.solve(product)
  expect solved.size == size
  for row in 0..size { expect (solved[row] - answer[row]).abs() < 1e-10 }
}

test "solving undoes multiplying" (seed: u8) {
  expect_solving_undoes(each(0, 1, 7, 8, 9, 27), seed)
}

test "a matrix that's shared among tasks is solved too" {
  expect_solving_undoes((panels_per_task + 2) * lanes + 3, 1)
}

test "a matrix that isn't positive definite has no factor" {
  bad_row = each(0, 7, 11)
  bad_cell = each(0.0, -1.0, F64.nan())
  diagonal = List.filled_by(12, row => if row == bad_row { bad_cell } else { 1.0 })
  expect factor(Matrix.filled_by(12, (_, _) => 0.0), diagonal) is none
  expect factor(Matrix.filled_by(2, (_, _) => 1.0), [0.0, 0.0]) is none
}
