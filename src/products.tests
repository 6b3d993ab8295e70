import random
import ./symmetric { Symmetric, group_bands }

// Products of small whole numbers are exact, in whatever order they're added.
fn expect_plain_sums(size: Size, length: Size, first_band: Size, seed: u8) {
  var rng = random.new(seed)
  series = List.filled_by(size, _ => List.filled_by(length, _ => F64(rng.between(-9, 9))))
  var panels = empty_panels(size.ceil_div(lanes).round_up(2)), matrix = Symmetric.zeros(size)
  for i, one in series {
    for at, item in (one + [7.0, 7.0]).first_items(max_periods) {
      panels[i / lanes].period(at)[i % lanes] = item
    }
  }

  seal(edit panels, length)
  bands = matrix.band_count()
  for _ in 0..2 {
    matrix.rework(
      size,
      block => block.first_row,
      (edit block) => {
        rows = panels[block.first_row..bands].first_items(group_bands)
        columns = panels[block.first_column..].first_items(group_bands)
        add(
          edit block,
          (max(first_band - block.first_row, 0), rows.size),
          rows,
          columns,
          length,
          () => {},
        )
      },
    )
  }

  for a in 0..size {
    for b in 0..=a {
      var sum = 0.0
      for at in 0..length { sum += series[a][at] * series[b][at] }
      expect matrix.at(a, b) == if a >= first_band * lanes { 2.0 * sum } else { 0.0 }
    }
  }
}

// These sizes fall short of a panel, fill it exactly and spill into the next.
test "the products match the plain sums" (seed: u8) {
  expect_plain_sums(each(0, 1, 7, 8, 9, 19), each(0, 1, 5, 6, 13, max_periods), 0, seed)
}

test "a matrix that's cut into blocks gets each product once" {
  expect_plain_sums(each(256, 257, 530), 4, each(0, 3), 1)
}
