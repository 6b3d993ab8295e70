import random
import ./cholesky
import ./plain_estimate
import ./returns { Returns }
import ./riskless
import ./samples

// The textbook formulas, a pair of holdings at a time.
fn plain_covariance(periods: [Period]) -> List<List<F64>> {
  rows = periods.map(period => period.returns.list().filter_map(cell => cell))
  n = rows[0].size
  t = F64(periods.size)
  means = List.filled_by(n, i => rows.map(row => row[i]).sum() / t)
  deviations = List.filled_by(n, i => {
    (rows.map(row => (row[i] - means[i]).powi(2)).sum() / (t - 1.0)).sqrt()
  })

  var correlations = List.filled(n, List.filled(n, 1.0)), pairs = List<F64>(), noise = 0.0
  for i in 0..n {
    for j in 0..n {
      if i == j { continue }
      products = rows.map(row => {
        (row[i] - means[i]) / deviations[i] * (row[j] - means[j]) / deviations[j]
      })

      mean = products.sum() / t
      correlations[i][j] = products.sum() / (t - 1.0)
      pairs.push(correlations[i][j])
      noise += products.map(w => (w - mean).powi(2)).sum() * t / (t - 1.0).powi(3)
    }
  }

  common = (pairs.sum() / F64(pairs.size)).clamp(0.0, 0.99)
  shrinkage = (noise / pairs.map(r => (r - common).powi(2)).sum()).clamp(1.0 / t, 1.0)
  List.filled_by(n, i => List.filled_by(n, j => {
    shrunk = if i == j { 1.0 } else { shrinkage * common + (1.0 - shrinkage) * correlations[i][j] }
    shrunk * deviations[i] * deviations[j]
  }))
}

test "the estimate matches the textbook formulas, before close links are spared" (seed: u8) {
  (size, length) = each((2, 3), (3, 40), (11, 6), (11, 40))
  periods = samples.market(seed, size, length)
  covariance = estimate(periods)
  plain = plain_covariance(periods)
  steadied = plain_estimate.estimate(periods).steadied
  for a in 0..size {
    for b in 0..size {
      both = covariance.volatilities[a] * covariance.volatilities[b]
      expect (steadied.at(a, b) * both - plain[a][b]).abs() < 1e-13
    }
  }

  expect_plain(covariance, periods)
}

fn expect_plain(found: Covariance, periods: [Period]) {
  plain = plain_estimate.estimate(periods)
  expect (found.correlations.shrinkage - plain.shrinkage).abs() < 1e-11
  expect (found.correlations.common - plain.common_correlation).abs() < 1e-12
  for a, volatility in plain.volatilities {
    expect (found.volatilities[a] - volatility).abs() <= 1e-12 * volatility
    for b in 0..=a {
      expect (found.correlations.at(a, b) - plain.correlations.at(a, b)).abs() < 1e-11
    }
  }
}

// Some holdings start late, often together, and some stand still for a while or for ever.
fn ragged_market(seed: u16, size: Size, length: Size) -> List<Period> {
  var rng = random.new(seed)
  late_in = 1 + rng.below(8)
  starts =
    List.filled_by(size, _ => if rng.below(late_in) == 0 { length * rng.below(11) / 10 } else { 0 })
  still_until =
    List.filled_by(size, _ => if rng.below(9) == 0 { length * rng.below(5) / 3 } else { 0 })
  market = samples.market(seed, size, length)
  List.filled_by(length, at => {
    is_packed = rng.below(4) > 0
    cells = List.filled_by(size, i => {
      if at < starts[i] { return none }
      if at < still_until[i] { return some(0.0003) }
      market[at].returns.at(i).map(cell => if is_packed { cell.round_to(6) } else { cell })
    })

    Period { date: market[at].date, returns: Returns.of(cells) }
  })
}

test "the estimate matches the plain one, however the histories start" (seed: u16) {
  (size, length) = each((1, 5), (5, 40), (21, 30))
  periods = ragged_market(seed, size, length)
  expect_plain(estimate(periods), periods)
  expect_plain(estimate(periods[..3 + seed % (length - 2)]).extend(periods), periods)
}

test "the estimate matches the plain one when late histories are long enough to have peers" (
  seed: u8,
) {
  (size, length) = each((3, 130), (14, 330))
  periods = ragged_market(seed, size, length)
  expect_plain(estimate(periods[..length * 3 / 4]).extend(periods), periods)
}

test "the estimate matches the plain one when a newer holding is near several older ones" (
  seed: u8,
) {
  var rng = random.new(seed)
  rows = List.filled_by(160, _ => {
    sector = rng.normal()
    List.filled_by(30, i => 0.01 * (rng.normal() + if i < 5 { 2.0 * sector } else { 0.0 }))
  })

  periods = samples.starting_at(samples.periods_of(rows), [0, 0, 0, 60, each(0, 30)])
  expect_plain(estimate(periods[..120]).extend(periods), periods)
}

test "the estimate matches the plain one when the work is cut into parts" {
  periods = ragged_market(each(1, 2), 330, 160)
  expect_plain(estimate(periods[..each(20, 150)]).extend(periods), periods)
}

test "a newer holding is extended as well when the older ones all but cancel" {
  gap = each(0.0, 1e-6, 1e-4, 1e-2)
  var rng = random.new(5)
  rows: List<List<F64>> = List.filled_by(40, _ => {
    move = 0.01 * rng.normal()
    [move, gap * rng.normal() - move] + List.filled_by(18, _ => 0.01 * rng.normal())
  })

  periods = samples.starting_at(samples.periods_of(rows), [0, 0] + List.filled_by(18, i => 5 + i))
  found = estimate(periods[..30]).extend(periods)
  expect is_positive_definite(found)

  // With any less of a gap, what's left of the two is mostly rounding, in either estimate.
  if gap >= 1e-4 { expect_plain(found, periods) }
}

test "an estimate is extended even if its founders aren't founders any more" {
  market = samples.market(4, 10, 40)
  var periods = samples.starting_at(market, [0] + [5; 9])
  for at in 0..20 { samples.set_return(edit periods[at], 0, 0.0) }
  expect_plain(estimate(periods[..20]).extend(periods), periods)

  // This one's volatility falls below the least that counts.
  periods = market
  for at in 0..40 {
    samples.set_return(edit periods[at], 0, if at == 0 { 4e-9 } else { 0.0 })
  }

  expect estimate(periods[..10]).volatilities[0] > 0.0
  expect_plain(estimate(periods[..10]).extend(periods), periods)
}

fn is_positive_definite(covariance: Covariance) -> Bool {
  cholesky.factor(samples.dense(covariance), covariance.volatilities.map(_ => -1e-6)) is not none
}

test "no mix looks riskless, even with more holdings than periods" (seed: u8) {
  expect is_positive_definite(estimate(samples.market(seed, 20, each(3, 4, 10))))
}

test "no mix looks riskless among holdings that copy or mirror each other" {
  sign = each(1.0, -1.0)
  rows: List<List<F64>> = [0.1, -0.1, 0.1, -0.1].map(r => [r, r, sign * r])
  expect is_positive_definite(estimate(samples.periods_of(rows)))
}

test "a shorter history is shrunk further" {
  periods = samples.market(1, 12, 400)
  expect estimate(periods[..10]).correlations.shrinkage > 0.2
  expect estimate(periods).correlations.shrinkage < 0.05
}

test "a holding whose return never varies has no risk, and changes nothing else" {
  periods = samples.market(2, 4, 30)
  with_deposit = estimate(periods.map(period => Period {
    ..period,
    returns: Returns.of(period.returns.list() + [some(0.0003)]),
  }))

  without = estimate(periods)
  for a in 0..4 {
    expect with_deposit.at(a, 4) == 0.0
    for b in 0..4 {
      expect (with_deposit.at(a, b) - without.at(a, b)).abs() < 1e-15
    }
  }

  expect with_deposit.at(4, 4) == 0.0
}

test "histories may start anywhere, and still no mix looks riskless" (seed: u8, starts: [u8; 9]) {
  cut = samples.starting_at(samples.market(seed, 9, 12), starts.map(start => Int(start) % 13))
  expect is_positive_definite(estimate(cut))
}

test "no mix looks riskless when late holdings have peers, and outnumber their returns" {
  var rng = random.new(each(0..3))
  spread = each(1, 200)
  starts = List.filled_by(130, i => if i < 2 { 0 } else { 300 - rng.below(spread) })
  expect is_positive_definite(estimate(samples.starting_at(samples.market(1, 130, 400), starts)))
}

test "no mix looks riskless when older and newer holdings copy, mirror or add up to each other" {
  periods = samples.periods_of(samples.market(3, 3, 400).map(period => {
    [a, b, c] = period.returns.list().filter_map(cell => cell) else panic("there are three")
    [a, b, -a, a, -a, a + b, a - b, c, c, -c, a + c].map(r => r)
  }))

  var rng = random.new(each(0..20))
  starts = List.filled_by(11, _ => [0, 1, 150, 300, 300, 397][rng.below(6)])
  expect is_positive_definite(estimate(samples.starting_at(periods, starts)))
}

test "the order of the holdings doesn't change the estimate" {
  periods = samples.starting_at(samples.market(2, 30, 400), List.filled_by(30, i => i % 3 * 140))
  forward = estimate(periods).correlations
  backward = estimate(periods.map(period => Period {
    ..period,
    returns: Returns.of(period.returns.list().reversed()),
  })).correlations

  for a in 0..30 {
    for b in 0..a {
      expect (forward.at(a, b) - backward.at(29 - a, 29 - b)).abs() < 1e-11
    }
  }
}

test "a newer holding that mirrors the only older one gets no links from rounding" {
  count = each(3, 10, 30, 99)
  var rng = random.new(each(0..4))
  rows: List<List<F64>> = List.filled_by(400, _ => {
    move = (0.01 * rng.normal()).round_to(6)
    [move, -move, (0.01 * rng.normal()).round_to(6)]
  })

  periods = samples.starting_at(samples.periods_of(rows), [0, 400 - count, 400 - count])
  afresh = estimate(periods).correlations
  built_on = estimate(periods[..each(150, 300)]).extend(periods).correlations
  for (a, b) in [(0, 1), (0, 2), (1, 2)] { expect built_on.at(a, b).is_near(afresh.at(a, b), 1e-9) }
}

// These are too short to have peers, which the next test is about.
test "whatever the columns are made of, their last bits don't move the estimate" (seed: u16) {
  (size, length) = each((3, 12), (4, 90), (9, 40))
  var rng = random.new(seed)
  columns = riskless.related_columns(size, length, edit rng)
  starts =
    List.filled_by(size, i => if i == 0 or rng.below(3) == 0 { 0 } else { rng.below(length - 2) })
  rows = samples.rows_from_columns(columns)
  nudged = rows.map(row => row.map(cell => cell * (1.0 + 2e-16 * rng.normal())))

  one = estimate(samples.starting_at(samples.periods_of(rows), starts)).correlations
  other = estimate(samples.starting_at(samples.periods_of(nudged), starts)).correlations
  for a in 0..size {
    for b in 0..a { expect one.at(a, b).is_near(other.at(a, b), 1e-5) }
  }
}

test "rounding in the last bits doesn't choose between peers that tie" (seed: u8) {
  var rng = random.new(seed)
  factors = List.filled_by(5, _ => [1.0, -1.0, 2.0, -0.5][rng.below(4)])
  rows: List<List<F64>> = List.filled_by(200, _ => {
    (move, other) = (0.01 * rng.normal(), 0.01 * rng.normal())
    [other, move + other + 0.01 * rng.normal()] + factors.map(factor => factor * move)
  })

  // The second holding has room for only some of the five, which all start at different times.
  starts = [0, 100] + List.filled_by(5, i => 20 * i)
  periods = samples.starting_at(samples.periods_of(rows), starts)
  afresh = estimate(periods).correlations
  built_on = estimate(periods[..3 + rng.below(197)]).extend(periods).correlations
  for a in 0..7 {
    for b in 0..a { expect built_on.at(a, b).is_near(afresh.at(a, b), 1e-9) }
  }
}

test "newer holdings don't look less related than they are" {
  var rng = random.new(3)
  periods = samples.periods_of(List.filled_by(1000, _ => {
    (market, sector) = (rng.normal(), rng.normal())
    List.filled_by(10, i => {
      common = if i < 7 { market } else if i < 9 { 0.5 * market + sector } else { -market }
      0.01 * (common + 0.5 * rng.normal())
    })
  }))

  full = estimate(periods)
  cut = estimate(samples.starting_at(periods, [0, 0, 0, 0, 0, 400, 800, 750, 750, 700]))
  for a in 0..10 {
    expect (cut.volatilities[a] / full.volatilities[a] - 1.0).abs() < 0.15
    for b in 0..a {
      expect (cut.correlations.at(a, b) - full.correlations.at(a, b)).abs() < 0.15
    }
  }
}

test "three lucky returns don't make a hedge" {
  rows = List.filled_by(50, at => {
    move = F64(at % 7) / 100.0
    [move, -move].map(r => r)
  })

  expect estimate(samples.periods_of(rows)).correlations.at(0, 1) < -0.9
  cut = samples.starting_at(samples.periods_of(rows), [0, 47])
  expect estimate(cut).correlations.at(0, 1) > 0.0
}

test "three lucky returns of two newer holdings don't make a hedge, among many older ones" {
  var periods = samples.starting_at(samples.market(1, 40, 300), [297, 297])
  for at, move in [0.01, 0.02, -0.03] {
    samples.set_return(edit periods[297 + at], 0, move)
    samples.set_return(edit periods[297 + at], 1, -move)
  }

  expect estimate(periods).correlations.at(0, 1) > -0.3
}

test "whatever three returns some holdings have, they don't hedge anything" (
  seed: u8,
  lucky: [[i8; 3]; 4],
) {
  (size, common) = each((1, 0.0), (40, 0.0), (40, 1.0))
  var rng = random.new(seed)
  rows = List.filled_by(300, at => {
    (market, sectors) = (common * rng.normal(), [rng.normal(), rng.normal()])
    lucky.map(returns => F64(returns[at % 3]) / 1000.0)
      + List.filled_by(size, i => 0.01 * (market + sectors[i % 2] + rng.normal()))
  })

  found = estimate(samples.starting_at(samples.periods_of(rows), [297; 4])).correlations
  for a in 0..4 {
    for b in 0..size + 4 { expect found.at(a, b) > -0.5 }
  }
}
