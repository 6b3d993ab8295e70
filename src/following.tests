import ./cholesky
import ./market { Peer }
import ./matrix { Matrix }

// Each holding's own moves are unrelated to the others', and it follows the one before.
fn chain(size: Size, own_square: F64, weight: F64) -> Matrix {
  var matrix = Symmetric.zeros(size)
  for slot in 1..size { matrix.set(slot, slot, own_square) }
  newer = List.filled_by(size - 1, slot => {
    Newer { start: 1, since: 1, own: [], peers: [Peer { slot, weight }] }
  })

  finish(newer, edit matrix)
  Matrix.filled_by(size, (a, b) => if a == b { 1.0 } else { matrix.at(a, b) })
}

test "correlations multiply along a chain of peers" {
  size = each(2, 9, 267)
  found = chain(size, 0.19, -0.9)
  for a in 0..size {
    for b in 0..a { expect (found.at(a, b) - (-0.9).powi(a - b)).abs() < 1e-13 }
  }
}

test "a chain that would overflow or fade away still gives correlations" {
  found = chain(300, each(0.0, 1.0), each(0.0, 0.1, 5.0, -5.0))
  expect cholesky.factor(found, List.filled(300, 1e-9)) is not none
}
