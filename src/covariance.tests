import random
import ./cholesky
import ./returns { Returns }
import ./samples

// The textbook formulas, a pair of holdings at a time.
fn plain_covariance(periods: [Period]) -> List<List<F64>> {
  rows = periods.map(period => period.returns.list().filter_map(cell => cell))
  n = rows[0].size
  t = F64(periods.size)
  means = List.filled_by(n, i => rows.map(row => row[i]).sum() / t)
  deviations = List.filled_by(n, i => {
    (rows.map(row => (row[i] - means[i]).powi(2)).sum() / (t - 1.0)).sqrt()
  })

  var correlations = List.filled(n, List.filled(n, 1.0)), pairs = List<F64>(), noise = 0.0
  for i in 0..n {
    for j in 0..n {
      if i == j { continue }
      products = rows.map(row => {
        (row[i] - means[i]) / deviations[i] * (row[j] - means[j]) / deviations[j]
      })

      mean = products.sum() / t
      correlations[i][j] = products.sum() / (t - 1.0)
      pairs.push(correlations[i][j])
      noise += products.map(w => (w - mean).powi(2)).sum() * t / (t - 1.0).powi(3)
    }
  }

  common = (pairs.sum() / F64(pairs.size)).clamp(0.0, 0.99)
  shrinkage = (noise / pairs.map(r => (r - common).powi(2)).sum()).clamp(1.0 / t, 1.0)
  List.filled_by(n, i => List.filled_by(n, j => {
    shrunk = if i == j { 1.0 } else { shrinkage * common + (1.0 - shrinkage) * correlations[i][j] }
    shrunk * deviations[i] * deviations[j]
  }))
}

test "the estimate matches the textbook formulas" (seed: u8) {
  (size, length) = each((2, 3), (3, 40), (11, 6), (11, 40))
  periods = samples.market(seed, size, length)
  covariance = estimate(periods)
  plain = plain_covariance(periods)
  for a in 0..size {
    for b in 0..size { expect (covariance.at(a, b) - plain[a][b]).abs() < 1e-13 }
  }
}

fn is_positive_definite(covariance: Covariance) -> Bool {
  cholesky.factor(covariance.correlations, covariance.volatilities.map(_ => -1e-6)) is not none
}

test "no mix looks riskless, even with more holdings than periods" (seed: u8) {
  expect is_positive_definite(estimate(samples.market(seed, 20, each(3, 4, 10))))
}

test "nor with holdings that copy or mirror each other" {
  sign = each(1.0, -1.0)
  rows: List<List<F64>> = [0.1, -0.1, 0.1, -0.1].map(r => [r, r, sign * r])
  expect is_positive_definite(estimate(samples.periods_of(rows)))
}

test "a shorter history is shrunk further" {
  periods = samples.market(1, 12, 400)
  expect estimate(periods[..10]).shrinkage > 0.2
  expect estimate(periods).shrinkage < 0.05
}

test "a holding whose return never varies has no risk, and changes nothing else" {
  periods = samples.market(2, 4, 30)
  with_deposit = estimate(periods.map(period => Period {
    ..period,
    returns: Returns.of(period.returns.list() + [some(0.0003)]),
  }))

  without = estimate(periods)
  for a in 0..4 {
    expect with_deposit.at(a, 4) == 0.0
    for b in 0..4 {
      expect (with_deposit.at(a, b) - without.at(a, b)).abs() < 1e-15
    }
  }

  expect with_deposit.at(4, 4) == 0.0
}

test "histories may start anywhere, and still no mix looks riskless" (seed: u8, starts: [u8; 9]) {
  cut = samples.starting_at(samples.market(seed, 9, 12), starts.map(start => Int(start) % 13))
  expect is_positive_definite(estimate(cut))
}

test "newer holdings don't look less related than they are" {
  var rng = random.new(3)
  periods = samples.periods_of(List.filled_by(1000, _ => {
    (market, sector) = (rng.normal(), rng.normal())
    List.filled_by(10, i => {
      common = if i < 7 { market } else if i < 9 { 0.5 * market + sector } else { -market }
      0.01 * (common + 0.5 * rng.normal())
    })
  }))

  full = estimate(periods)
  cut = estimate(samples.starting_at(periods, [0, 0, 0, 0, 0, 400, 800, 750, 750, 700]))
  for a in 0..10 {
    expect (cut.volatilities[a] / full.volatilities[a] - 1.0).abs() < 0.15
    for b in 0..a {
      expect (cut.correlations.at(a, b) - full.correlations.at(a, b)).abs() < 0.15
    }
  }
}

test "three lucky returns don't make a hedge" {
  rows = List.filled_by(50, at => {
    move = F64(at % 7) / 100.0
    [move, -move].map(r => r)
  })

  expect estimate(samples.periods_of(rows)).correlations.at(0, 1) < -0.9
  cut = samples.starting_at(samples.periods_of(rows), [0, 47])
  expect estimate(cut).correlations.at(0, 1) > 0.0
}
