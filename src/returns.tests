test "every return comes back exactly, packed or not" {
  cell: F64? = each(none, 0.0, -1.0, 0.012345, -0.00000001, 21.47483647, 21.5, 1e6, 1.0 / 3.0)
  cells: List<F64?> = [0.25, none, cell]
  expect Returns.of(cells).list() == cells
}

test "a decimal with up to eight places is packed" (units: i32) {
  if units >= -100_000_000 { expect pack(F64.from_decimal(units, -8)) == units }
}

test "a blank is 0 whatever is subtracted, and a total loss is exact" {
  var out = [9.0; 3]
  Returns.of([none, -1.0, each(0.5, 1.0 / 3.0)]).subtract(0, [0.5, 0.0, 0.0], edit out)
  expect out[0] == 0.0 and out[1] == -1.0 and out[2] > 0.3
}

test "a gap is a blank that follows a return" {
  before = Returns.of([none, 0.1, 0.1, each(0.5, 1.0 / 3.0)])
  expect Returns.of([none, 0.1, none, none]).first_gap(before) == 2
  expect Returns.of([0.1, 0.1, 0.1, 0.1]).first_gap(before) is none
}
