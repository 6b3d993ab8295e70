test "every return comes back exactly, packed or not" {
  cell: F64? = each(none, 0.0, -1.0, 0.012345, -0.00000001, 21.47483647, 21.5, 1e6, 1.0 / 3.0)
  cells: List<F64?> = [0.25, none, cell]
  expect Returns.of(cells).list() == cells
}

test "a decimal with up to eight places is packed" (units: i32) {
  if units >= -100_000_000 { expect pack(F64.from_decimal(units, -8)) == units }
}

test "a blank is 0 whatever is subtracted, and a total loss is exact" {
  cells: List<F64?> = [none, -1.0, each(0.5, 1.0 / 3.0)]
  all = Returns.of(cells.repeat(7))
  var out = [9.0; 21]
  all.row().subtract([0.5, 0.0, 0.25].repeat(7), edit out, all.row())
  for at in 0..21 by 3 {
    expect out[at] == 0.0
      and out[at + 1] == -1.0
      and out[at + 2].is_near((cells[2] else 0.0) - 0.25, 1e-16)
  }
}

test "a gap is a blank that follows a return" {
  (left, right) =
    (List.filled(each(0, 61, 62, 130), some(0.2)), List.filled(each(0, 70), some(0.2)))
  before = Returns.of(left + [none, 0.1, 0.1, each(0.5, 1.0 / 3.0)] + right)
  expect Returns.of(left + [none, 0.1, none, none] + right).first_gap(before) == left.size + 2
  expect Returns.of(left + [0.1, 0.1, 0.1, 0.1] + right).first_gap(before) is none
  expect before.is_blank(left.size) and not before.is_blank(left.size + 1)
}
