// No mix of holdings that vary may look riskless. Shrinkage makes sure of that, as long as the
// sample's own matrix gives no mix less than no variance. So these tests look at that matrix, where
// shrinkage can't hide a fault, on histories that are made to strain it.
import random
import ./cholesky
import ./correlations { Correlations }
import ./covariance { Covariance }
import ./matrix { Matrix }
import ./samples { noise }

// Shrinkage leaves at least 0.01 / periods, which is far more than this in any real history.
const max_rounding = 1e-9

fn expect_no_riskless_mix(take found: Covariance) {
  size = found.volatilities.size
  expect cholesky.factor(samples.dense(found), List.filled(size, -1e-6)) is not none
  expect found.correlations.keeps_floor()

  sample = (take found.correlations).into_sample()
  cells = Matrix.filled_by(sample.size, (a, b) => if a == b { 1.0 } else { sample.at(a, b) })
  expect cholesky.factor(cells, List.filled(sample.size, max_rounding)) is not none
}

// Tries the estimate that's made afresh, and the one that's built on an earlier one.
fn expect_both_ways(columns: [List<F64>], starts: [Int]) {
  periods = samples.periods_from_columns(columns, starts)
  expect_no_riskless_mix(covariance.estimate(periods))
  earlier = covariance.estimate(periods[..max(periods.size * 3 / 4, 3)])
  expect_no_riskless_mix(earlier.extend(periods))
}

// How a column is made from the ones before it.
type Recipe = fresh | twin | mirror | near_twin | total | gap | turncoat | wakes | sleeps | spike

fn Recipe.make(self, before: [List<F64>], edit rng: random.Rng) -> List<F64> {
  one = before[if rng.below(2) == 0 { before.size - 1 } else { rng.below(before.size) }]
  other = before[rng.below(before.size)]
  (own, turn) = (noise(one.size, 0.01, edit rng), rng.below(one.size))
  faint = (0.1).powi(rng.below(8))
  List.filled_by(one.size, at => match self {
    :fresh => own[at]
    :twin => one[at]
    :mirror => -one[at]
    :near_twin => one[at] + faint * own[at]
    :total => one[at] + other[at]
    :gap => one[at] - other[at]
    :turncoat => if at < turn { other[at] } else { one[at] }
    :wakes => if at < turn { 0.001 } else { one[at] }
    :sleeps => if at < turn { one[at] } else { 0.001 }
    :spike => if at == turn { 100.0 } else { one[at] }
  })
}

// Returns columns that are made from each other, by a few of the recipes.
pub fn related_columns(size: Size, length: Size, edit rng: random.Rng) -> List<List<F64>> {
  recipes = List.filled_by(1 + rng.below(6), _ => Recipe.all[rng.below(Recipe.all.size)])
  var columns: List<List<F64>> = [noise(length, 0.01, edit rng)]
  while columns.size < size {
    columns.push(recipes[rng.below(recipes.size)].make(columns, edit rng))
  }

  columns
}

test "no mix looks riskless, whatever the columns are made of and wherever they start" (seed: u16) {
  (size, length) = each((6, 12), (12, 130), (30, 300))
  var rng = random.new(seed)
  var columns = related_columns(size, length, edit rng)

  // Some barely vary, around a return that may be huge.
  for edit column in columns {
    if rng.below(4) > 0 { continue }

    (mean, scale) = ([0.0, 0.5, 999_999.0][rng.below(3)], (0.1).powi(rng.below(8)))
    for edit cell in column { cell = mean + scale * cell }
  }

  founders = 1 + rng.below(size)
  counts = [3, 19, 99, 100, 101, 250, length - 1]
  starts = List.filled_by(size, i => {
    if i < founders { 0 } else { max(length - counts[rng.below(counts.size)], 0) }
  })

  expect_both_ways(columns, starts)
}

test "huge returns that differ only in their last bits don't vary" {
  var rng = random.new(each(0..4))
  moves = List.filled_by(40, _ => if rng.below(2) == 0 { 2e-9 } else { -2e-9 })
  columns = List.filled_by(30, i => moves.map(move => 999_999.0 + move * F64(1 - i % 2 * 2)))
  expect_both_ways(columns, [])
}

test "an earlier estimate is built on exactly, though its means are rounded" {
  var rng = random.new(each(0..8))
  moves = noise(12, 0.01, edit rng)

  // The first eight are kept from the earlier matrix, and the rest are multiplied afresh.
  columns = List.filled_by(12, i => moves.map(move => 0.5 + 1e-7 * F64(2 + i) * move))
  expect_both_ways(columns, [])
}

test "no mix looks riskless when newer holdings follow a market that all but cancels" {
  var rng = random.new(1)
  gap = (0.1).powi(each(1..=14))
  (length, count) = each((40, 30), (150, 120))
  first = noise(length, 0.01, edit rng)
  mirror = first.map(cell => gap * 0.01 * rng.normal() - cell)

  // The newer ones are nearly twins, which leaves rounding no room.
  common = noise(length, 0.01, edit rng)
  newer = List.filled_by(6, _ => common.map(cell => cell + 1e-7 * rng.normal()))
  expect_both_ways([first, mirror] + newer, [0, 0] + List.filled_by(6, i => length - count + i / 3))
}

test "no mix looks riskless when the market has stood still since before newer holdings started" {
  var rng = random.new(each(0..6))
  is_at_mean = each(true, false)
  older = List.filled_by(each(1, 5), _ => {
    (move, rest) = (0.01 * rng.normal(), if is_at_mean { 0.0 } else { 0.01 * rng.normal() })
    [move, -move] + List.filled(298, rest)
  })

  newer = List.filled_by(3, _ => noise(300, 0.01, edit rng))
  expect_both_ways(newer + older, [50, 150, 290])
}

test "no mix looks riskless in a portfolio that's too large for a run to check its whole matrix" {
  set_time_limit(120s)
  var rng = random.new(each(0..2))
  var columns: List<List<F64>> = [noise(300, 0.01, edit rng)]
  while columns.size < 270 {
    columns.push(Recipe.all[rng.below(Recipe.all.size)].make(columns, edit rng))
  }

  expect_both_ways(columns, List.filled_by(270, i => if i < 3 { 0 } else { rng.below(298) }))
}

test "no mix looks riskless when a large matrix is shrunk far, but for twins, mirrors and chains" {
  var rng = random.new(each(0..3))
  market = noise(40, 0.01, edit rng)
  var columns = List.filled_by(240, _ => market.map(move => move + 0.01 * rng.normal()))
  for i in 1..each(2, 40, 240) {
    (sign, blur) = (if rng.below(9) == 0 { -1.0 } else { 1.0 }, 0.003 * F64(rng.below(4)))
    if i % 8 > 0 {
      columns[i] = columns[i - 1].map(cell => sign * cell + blur * rng.normal())
    }
  }

  expect_both_ways(columns, [])
}

test "the checks notice a matrix that shrinkage hasn't saved" {
  (cell, is_sound) = each((-0.5, true), (-0.52, true), (-0.53, false), (F64.nan(), false))
  var sample = samples.correlations_by(3, (_, _) => cell).into_sample()
  correlations = Correlations.new(sample, [0, 1, 2], 3, 0.1, 0.0, [0.0, 0.0, 0.0])
  expect correlations.keeps_floor() == is_sound

  // Equal amounts are the safest mix.
  found = Covariance { volatilities: [0.1, 0.1, 0.1], correlations }
  variance = found.times([10.0, 10.0, 10.0]).sum() * 10.0
  expect found.least_variance([10.0, 10.0, 10.0]).is_near(0.15, 1e-15)
  expect (variance >= 0.15) == is_sound
}
