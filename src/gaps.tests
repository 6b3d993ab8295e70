import random
import ./covariance
import ./samples

fn periods_from(rows: [List<F64?>]) -> List<Period> {
  List.filled_by(rows.size, at => Period { date: samples.day(at), returns: Returns.of(rows[at]) })
}

fn rows_of(periods: [Period]) -> List<List<F64?>> { periods.map(period => period.returns.list()) }

test "a gap becomes the mean of all its holding's returns, but a late start stays blank" {
  filled = fill(periods_from([[0.5, none], [none, none], [0.0, 0.25], [-0.125, 0.5], [none, none]]))
  expect rows_of(filled.periods)
    == [[0.5, none], [0.125, none], [0.0, 0.25], [-0.125, 0.5], [0.125, 0.375]]
  expect filled.counts == [2, 1]
}

test "periods without gaps are left as they are" {
  periods = samples.starting_at(samples.market(1, 3, 9), [0, each(0, 4, 9)])
  filled = fill(periods)
  expect rows_of(filled.periods) == rows_of(periods) and filled.counts.is_empty()
}

// Some columns start late or never, and some rows are packed.
fn any_rows(edit rng: random.Rng, width: Size) -> List<List<F64?>> {
  starts = List.filled_by(width, _ => if rng.below(2) == 0 { 0 } else { rng.below(30) })
  List.filled_by(1 + rng.below(30), at => {
    scale = if rng.below(2) == 0 { 1e4 } else { 7e4 }
    starts.map(start => {
      if at < start or rng.below(8) == 0 { none } else { some(F64(rng.below(2000) - 900) / scale) }
    })
  })
}

test "each column is filled as it would be by hand" (seed: u16) {
  var rng = random.new(seed)
  width = each(1, 3, 70)
  rows = any_rows(edit rng, width)
  filled = fill(periods_from(rows))
  expect rows_of(filled.given) == rows
  for i in 0..width {
    known = rows.filter_map(row => row[i])
    var has_started = false, count = 0
    for at, row in rows {
      cell = filled.periods[at].returns.at(i)
      if row[i] is none and has_started {
        expect cell is some(mean) and (mean - known.sum() / F64(known.size)).abs() < 1e-15
        count += 1
      } else {
        expect cell == row[i]
      }

      has_started = has_started or row[i] is not none
    }

    expect (filled.counts.get(i) else 0) == count
  }
}

test "a steady holding stays steady, even if its last digits wobble" {
  steady = each(0.0, 0.003, 0.1, -1.0, 1.0 / 3.0, 999_999.1)
  wobble = each(0.0, 5e-10)
  periods = fill(periods_from(List.filled_by(each(10, 700), at => {
    own = steady + wobble * F64(at % 2)
    [if at % 10 == 9 { none } else { own }, if at % 10 == 4 { none } else { F64(at % 3) / 7.0 }]
  }))).periods

  expect covariance.estimate(periods).volatilities[0] == 0.0
  expect wobble > 0.0 or periods.all(period => period.returns.at(0) == steady)
}
