// Steadying mustn't hide a close link, and keeping one mustn't unsteady the rest. The limits are
// those in README.md, and a link is worked out here from the two holdings' returns alone.
import math
import random
import ./covariance
import ./history { Period }
import ./plain_estimate
import ./riskless
import ./samples

// Returns the correlation of two holdings' returns, over the periods that both have.
fn link(one: [F64], other: [F64]) -> F64 {
  count = min(one.size, other.size)
  (a, b) = (centered(one.last_items(count)), centered(other.last_items(count)))
  squares = math.dot(a, a) * math.dot(b, b)
  if squares < 1e-30 { 0.0 } else { math.dot(a, b) / squares.sqrt() }
}

fn centered(returns: [F64]) -> List<F64> {
  mean = returns.sum() / F64(returns.size)
  returns.map(cell => cell - mean)
}

fn expect_limits_kept(found: covariance.Covariance, periods: [Period]) {
  size = found.volatilities.size
  columns = List.filled_by(size, i => periods.filter_map(period => period.returns.at(i)))
  links = List.filled_by(size, a => List.filled_by(size, b => {
    if a == b { 0.0 } else { link(columns[a], columns[b]) }
  }))

  are_loose = links.map(row => row.all(one => one.abs() <= 0.7))
  steadied = plain_estimate.estimate(periods).correlations
  for a in 0..size {
    for b in 0..a {
      estimated = found.correlations.at(a, b)
      are_whole = columns[a].size == periods.size and columns[b].size == periods.size
      if are_whole and periods.size >= 36 and links[a][b].abs() >= 0.9 {
        expect (estimated - links[a][b]).abs() <= 0.1
      }

      if are_loose[a] and are_loose[b] { expect estimated.is_near(steadied.at(a, b), 1e-9) }
    }
  }
}

// Most holdings share only a market. The rest copy or mirror an earlier one, more or less exactly,
// which makes pairs, groups and chains.
fn with_twins(size: Size, length: Size, edit rng: random.Rng) -> List<List<F64>> {
  (market, loading) = (List.filled_by(length, _ => rng.normal()), [0.0, 0.6, 1.2][rng.below(3)])
  one_in = [3, 10, 30][rng.below(3)]
  var columns = List<List<F64>>()
  for i in 0..size {
    if i == 0 or rng.below(one_in) > 0 {
      columns.push(market.map(move => 0.01 * (loading * move + rng.normal())))
    } else {
      (sign, blur) = ([1.0, 1.0, -1.0][rng.below(3)], 0.003 * F64(rng.below(4)))
      original = if rng.below(2) == 0 { i - 1 } else { rng.below(i) }
      columns.push(columns[original].map(cell => sign * cell + blur * rng.normal()))
    }
  }

  columns
}

// Tries the test's estimate, and the one that's built on it.
fn expect_both_estimates(columns: [List<F64>], starts: [Int]) {
  rows = List.filled_by(columns[0].size, at => columns.map(column => column[at].clamp(-1.0, 1e6)))
  periods = samples.starting_at(samples.periods_of(rows), starts)
  past = periods[..periods.size * 3 / 4]
  earlier = covariance.estimate(past)
  expect_limits_kept(earlier, past)
  expect_limits_kept(earlier.extend(periods), periods)
}

test "close links are kept and the rest are steadied, wherever other histories start" (seed: u16) {
  (size, length) = each((30, 36), (25, 48), (20, 180))
  var rng = random.new(seed)
  columns = with_twins(size, length, edit rng)
  late_in = [4, 1000][rng.below(2)]
  starts = List.filled_by(size, i => {
    if i > 0 and rng.below(late_in) == 0 { rng.below(length * 3 / 4 - 2) } else { 0 }
  })

  expect_both_estimates(columns, starts)
}

test "whatever the columns are made of" (seed: u16) {
  var rng = random.new(seed)
  expect_both_estimates(riskless.related_columns(each(3, 12), 48, edit rng), [])
}
