test "moves that differ only by rounding don't vary" {
  move = F64(each(1..20)) / 70.0
  expect Window.of(List.filled(each(100, 250), move), 100).scale == 0.0
}

test "moves that differ by a little more than rounding do vary" {
  moves = List.filled_by(100, at => if at % 2 == 0 { 0.1001 } else { 0.0999 })
  expect Window.of(moves, 100).scale.is_near(1000.0, 1e-3)
}
