import ./cholesky
import ./market { Peer }
import ./matrix { Matrix }

// Each holding's own moves are unrelated to the others', and it follows the one before.
fn chain(size: Size, own_square: F64, weight: F64) -> Matrix {
  var matrix = Symmetric.zeros(size)
  for slot in 1..size { matrix.set(slot, slot, own_square) }
  newer = List.filled_by(size - 1, slot => {
    Newer { start: 1, since: 1, own: [], peers: [Peer { slot, weight }] }
  })

  finish(newer, edit matrix)
  Matrix.filled_by(size, (a, b) => if a == b { 1.0 } else { matrix.at(a, b) })
}

test "correlations multiply along a chain of peers" {
  size = each(2, 9, 267)
  found = chain(size, 0.19, -0.9)
  for a in 0..size {
    for b in 0..a { expect (found.at(a, b) - (-0.9).powi(a - b)).abs() < 1e-13 }
  }
}

test "a chain that would overflow or fade away still gives correlations" {
  found = chain(300, each(0.0, 1.0), each(0.0, 0.1, 5.0, -5.0))
  expect cholesky.factor(found, List.filled(300, 1e-9)) is not none
}

// The last holding is the difference of two long ones that are nearly the same, so it's a sliver of
// the first founder. Too long or too thin, that would be mostly rounding.
test "long moves that nearly cancel still give correlations" {
  length = (2.9).powi(each(0..30))
  sliver = each(0.37, 0.011, 1.3e-3, 1.7e-7, 1.9e-11, 2.3e-14)
  all_peers: List<List<Peer>> = [
    [Peer { slot: 0, weight: length }, Peer { slot: 1, weight: 0.7 * length }],
    [Peer { slot: 2, weight: 1.0 }, Peer { slot: 0, weight: sliver }],
    [Peer { slot: 3, weight: 1.0 }, Peer { slot: 2, weight: -1.0 }],
  ]

  var matrix = Symmetric.zeros(5)
  matrix.set(0, 1, 0.3)
  finish(all_peers.map(peers => Newer { start: 1, since: 1, own: [], peers }), edit matrix)
  found = Matrix.filled_by(5, (a, b) => if a == b { 1.0 } else { matrix.at(a, b) })
  expect cholesky.factor(found, [1e-7; 5]) is not none

  // Within the limits, the link is kept whole.
  if length < 100.0 and sliver.abs() > 0.01 { expect found.at(4, 0).abs().is_near(1.0, 1e-7) }
}
