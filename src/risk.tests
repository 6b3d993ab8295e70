import ./samples { free, locked, uniform }

test "two unrelated holdings add up as the sides of a right triangle" {
  risk = measure(uniform([0.25, 0.5], 0.0), [12.0, 8.0])
  expect risk == Risk { total: 5.0, contributions: [1.8, 3.2] }
}

test "a hedge contributes less than nothing" {
  expect measure(uniform([0.1, 0.1], -0.8), [100.0, 10.0]).contributions[1] < 0.0
}

test "the contributions add up to the total risk" (seed: u8, amounts: List<u32>) {
  values = [1.0] + amounts.first_items(20).map(amount => F64(amount))
  covariance = covariance.estimate(samples.market(seed, values.size, each(3, 30)))
  var variance = 0.0
  for a, first in values {
    for b, second in values { variance += first * second * covariance.at(a, b) }
  }

  risk = measure(covariance, values)
  expect (risk.total / variance.sqrt() - 1.0).abs() < 1e-9
  expect (risk.contributions.sum() / variance.sqrt() - 1.0).abs() < 1e-9
}

test "parts that can't add up are refused" {
  expect from_variances([0.1, 0.2, -0.299])?.total.is_near(F64.sqrt(0.001), 1e-12) == true
  expect from_variances([0.1, 0.2, each(-0.299999999999, F64.nan(), F64.infinity())]) is none
}

test "holding nothing has no risk, and is never in balance" {
  covariance = uniform([0.1, 0.1], 0.5)
  risk = measure(covariance, [0.0, 0.0])
  expect risk.total == 0.0 and risk.share(0) is none
  expect Targets.of([free(0, 1.0), free(0, 1.0)], covariance).distance(risk) == F64.infinity()
}

test "targets are shared among the holdings that have both a target and some risk" {
  holdings = [free(1, 3.0), locked(1, 1.0), locked(1, none), free(1, 5.0), free(1, 0.0)]
  targets = Targets.of(holdings, uniform([0.1, 0.1, 0.1, 0.0, 0.1], 0.0))
  expect targets.shares == [0.75, 0.25, none, none, 0.0]
}

test "the distance leaves out a holding with no target" {
  targets = Targets { shares: [0.5, 0.5, none] }
  expect targets.distance(Risk { total: 10.0, contributions: [1.0, 1.0, 8.0] }) == 0.0
  expect targets.distance(Risk { total: 10.0, contributions: [2.0, 0.0, 8.0] }) == F64.sqrt(0.5)
}

test "distances that are measured together are those of each portfolio alone" (seed: u8) {
  size = each(1, 8, 19)
  periods = samples.starting_at(samples.market(seed, size + 2, 30), [30, 9])
  covariance = covariance.estimate(periods)
  targets = Targets.of(List.filled_by(size + 2, i => free(1, F64(i % 3))), covariance)
  portfolios =
    List.filled_by(each(1, 26), at => List.filled_by(size + 2, i => F64(1 + (at * i + seed) % 7)))
  for at, distance in targets.distances(covariance, portfolios) {
    expect distance.is_near(targets.distance(measure(covariance, portfolios[at])), 1e-9)
  }
}
