// Steadying mustn't hide a close link, and keeping one mustn't unsteady the rest. The limits are
// those in README.md, and a link is worked out here from the two holdings' returns alone.
import math
import random
import ./covariance
import ./history { Period }
import ./plain_estimate
import ./riskless
import ./samples

// Returns the correlation of two holdings' returns, over the periods that both have. A volatility
// below a billionth counts as none.
fn link(one: [F64], other: [F64]) -> F64 {
  count = min(one.size, other.size)
  (a, b) = (centered(one.last_items(count)), centered(other.last_items(count)))
  (first, second) = (math.dot(a, a), math.dot(b, b))
  if min(first, second) < 1e-18 * F64(count - 1) {
    0.0
  } else {
    math.dot(a, b) / (first * second).sqrt()
  }
}

fn centered(returns: [F64]) -> List<F64> {
  mean = returns.sum() / F64(returns.size)
  returns.map(cell => cell - mean)
}

fn expect_limits_kept(found: covariance.Covariance, periods: [Period]) {
  size = found.volatilities.size
  columns = List.filled_by(size, i => periods.filter_map(period => period.returns.at(i)))
  links = List.filled_by(size, a => List.filled_by(size, b => {
    if a == b { 0.0 } else { link(columns[a], columns[b]) }
  }))

  are_loose = links.map(row => row.all(one => one.abs() <= 0.7))
  steadied = plain_estimate.estimate(periods).steadied
  for a in 0..size {
    for b in 0..a {
      estimated = found.correlations.at(a, b)
      are_whole = columns[a].size == periods.size and columns[b].size == periods.size
      if are_whole and periods.size >= 36 and links[a][b].abs() >= 0.9 {
        expect (estimated - links[a][b]).abs() <= 0.1
      }

      if are_loose[a] and are_loose[b] { expect estimated.is_near(steadied.at(a, b), 1e-9) }
    }
  }
}

// Most holdings share only a market. The rest copy or mirror an earlier one, more or less exactly,
// which makes pairs, groups and chains.
fn with_twins(size: Size, length: Size, edit rng: random.Rng) -> List<List<F64>> {
  (market, loading) = (List.filled_by(length, _ => rng.normal()), [0.0, 0.6, 1.2][rng.below(3)])
  one_in = [3, 10, 30][rng.below(3)]
  var columns = List<List<F64>>()
  for i in 0..size {
    if i == 0 or rng.below(one_in) > 0 {
      columns.push(market.map(move => 0.01 * (loading * move + rng.normal())))
    } else {
      (sign, blur) = ([1.0, 1.0, -1.0][rng.below(3)], 0.003 * F64(rng.below(4)))
      original = if rng.below(2) == 0 { i - 1 } else { rng.below(i) }
      columns.push(columns[original].map(cell => sign * cell + blur * rng.normal()))
    }
  }

  columns
}

// Tries the test's estimate, and the one that's built on it.
fn expect_both_estimates(columns: [List<F64>], starts: [Int]) {
  periods = samples.periods_from_columns(columns, starts)
  past = periods[..periods.size * 3 / 4]
  earlier = covariance.estimate(past)
  expect_limits_kept(earlier, past)
  expect_limits_kept(earlier.extend(periods), periods)
}

fn expect_drawn_market(seed: u16, size: Size, length: Size) {
  var rng = random.new(seed)
  columns = with_twins(size, length, edit rng)
  late_in = [4, 1000][rng.below(2)]
  starts = List.filled_by(size, i => {
    if i > 0 and rng.below(late_in) == 0 { rng.below(length * 3 / 4 - 2) } else { 0 }
  })

  expect_both_estimates(columns, starts)
}

test "close links are kept and the rest are steadied, wherever other histories start" (seed: u16) {
  (size, length) = each((30, 36), (25, 48), (20, 180))
  expect_drawn_market(seed, size, length)
}

test "close links are kept when a newer twin ties with an older one as a peer" {
  expect_drawn_market(119, 20, 180)
}

test "a file with no link beyond 0.7 is shrunk evenly, to the last bit" (seed: u8) {
  var rng = random.new(seed)
  rows = List.filled_by(120, _ => {
    market = rng.normal()
    List.filled_by(12, _ => 0.01 * (0.6 * market + rng.normal()))
  })

  found = covariance.estimate(samples.periods_of(rows)).correlations
  sample = (copy found).into_sample()
  for a in 0..12 {
    for b in 0..a {
      expect found.at(a, b)
        == (1.0 - found.shrinkage) * sample.at(a, b) + found.shrinkage * found.common
    }
  }
}

// Forty holdings that share a market. The second copies the first, and the third mirrors it.
fn with_one_family(length: Size) -> List<Period> {
  var rng = random.new(1)
  samples.periods_of(List.filled_by(length, _ => {
    market = rng.normal()
    var row = List.filled_by(40, _ => 0.01 * (0.8 * market + rng.normal()))
    (row[1], row[2]) = (row[0], -row[0])
    row
  }))
}

test "a link on too few returns stays cautious" {
  (length, start, is_kept) = each((35, 0, false), (36, 0, true), (130, 31, false), (130, 30, true))
  periods = samples.starting_at(with_one_family(length), [0, start, start])
  (found, steadied) =
    (covariance.estimate(periods).correlations, plain_estimate.estimate(periods).steadied)
  for other in [1, 2] {
    expect steadied.at(0, other).abs() < 0.9
    expect if is_kept {
      found.at(0, other).abs() >= 0.9
    } else {
      found.at(0, other).is_near(steadied.at(0, other), 1e-9)
    }
  }
}

test "twins still move with the market, and a mirror image against it" {
  found = covariance.estimate(with_one_family(120)).correlations

  // Any two of the others truly have a correlation of 0.39.
  for (one, truth) in [(0, 0.39), (1, 0.39), (2, -0.39)] {
    expect (List.filled_by(37, i => found.at(one, 3 + i)).sum() / 37.0).is_near(truth, 0.12)
  }
}

test "products and bets go by the same correlations" (seed: u8) {
  var rng = random.new(seed)
  columns = [List.filled(40, 0.001)] + with_twins(21, 40, edit rng)
  found = covariance.estimate(samples.periods_from_columns(columns, [0, 0, 9]))
  vector = List.filled_by(22, _ => rng.normal())
  expected = samples.dense(found).times(vector)
  batched = found.correlations.times_each([vector], (_, product) => product)
  for product in [found.correlations.times(vector), batched[0]] {
    for i, item in product { expect item.is_near(expected[i], 1e-12) }
  }

  risky = List.filled_by(21, i => i + 1)
  for leader in risky {
    var links = found.correlations.links(0.5, risky), members = List<Size>()
    expect links.take_linked(leader, edit members)
    expect members.sorted().map(i => Int(i))
      == risky.filter(i => found.correlations.at(leader, i) >= 0.5)
  }
}

test "close links are kept and the rest are steadied, whatever the columns are made of" (
  seed: u16,
) {
  var rng = random.new(seed)
  expect_both_estimates(riskless.related_columns(each(3, 12), 48, edit rng), [])
}

test "close links are kept and the rest are steadied when twins barely vary" {
  var rng = random.new(80)
  expect_both_estimates(riskless.related_columns(12, 48, edit rng), [])
}
