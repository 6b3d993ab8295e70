import random
import ./covariance { Covariance }
import ./samples

fn solve_uniform(volatilities: [F64], correlation: F64, shares: [F64], fixed: [F64]) -> Solution {
  correlations = samples.uniform(volatilities, correlation).correlations
  problem = Problem {
    correlations,
    holdings: List.filled_by(shares.size, i => Size(i)),
    volatilities: copy volatilities,
    shares: copy shares,
    fixed: copy fixed,
    budget: 700.0,
  }

  solve_within(problem, each(0, 50))
}

fn expect_values(solution: Solution, expected: [F64]) {
  for i, value in expected { expect (solution.values[i] - value).abs() < 1e-3 }
}

test "equal shares at one correlation go by the inverse of volatility" {
  correlation = each(0.0, 0.9, -0.45)
  solution = solve_uniform([0.1, 0.2, 0.4], correlation, [1.0; 3], [0.0; 3])
  expect solution.is_exact
  expect_values(solution, [400.0, 200.0, 100.0])
}

test "unrelated holdings go by the square roots of their shares" {
  expect_values(solve_uniform([0.1, 0.1], 0.0, [0.36, 0.64], [0.0; 2]), [300.0, 400.0])
}

test "a budget that's too small to outweigh a hedge all goes to the hedge" {
  solution = solve_uniform([0.1, 0.1], 0.0, [0.5, 0.5], [-500.0, 500.0])
  expect not solution.is_exact
  expect_values(solution, [700.0, 0.0])
}

// The last holding of the market is fixed, and the shares span `decades` powers of ten.
fn market_problem(market: Covariance, seed: u16, fixed_value: F64, decades: F64) -> Problem {
  var rng = random.new(seed)
  size = market.volatilities.size - 1
  exposure = fixed_value * market.volatilities[size]
  Problem {
    correlations: market.correlations,
    holdings: List.filled_by(size, i => Size(i)),
    volatilities: market.volatilities[..size],
    shares: List.filled_by(size, _ => F64(10).pow(-decades * rng.float())),
    fixed: List.filled_by(size, i => market.correlations.at(i, size) * exposure),
    budget: 1000.0,
  }
}

fn variance_parts(problem: Problem, values: [F64]) -> List<F64> {
  List.filled_by(values.size, a => {
    var marginal = problem.fixed[a]
    for b, value in values {
      marginal += problem.correlations.at(a, b) * problem.volatilities[b] * value
    }

    values[a] * problem.volatilities[a] * marginal
  })
}

fn expect_solved(problem: Problem) {
  solution = solve_within(problem, each(0, 50))
  expect solution.values.all(value => value > 0.0)
  expect (solution.values.sum() - 1000.0).abs() < 1e-9

  parts = variance_parts(problem, solution.values)
  if solution.is_exact {
    for i, part in parts {
      expect (part / parts.sum() - problem.shares[i] / problem.shares.sum()).abs() < 1e-6
    }
  } else {
    // The only excuse is that the budget, all together, lowers the risk of what's fixed.
    expect parts.sum() < 0.0
  }
}

test "the solution uses the budget, and divides risk as asked" (seed: u16) {
  (size, length) = each((1, 5), (3, 200), (12, 4), (12, 60))
  market = covariance.estimate(samples.market(seed, size + 1, length))
  expect_solved(market_problem(market, seed, each(0.0, 300.0, 1e5), each(1.0, 15.0)))
}

test "a budget that only just outweighs a hedge is solved" {
  market = covariance.estimate(samples.market(7763, 13, 60))
  expect_solved(market_problem(market, 7763, 300.0, 1.0))
}

test "directions that grow too alike don't make a wrong mix pass for exact" {
  (seed, size, length) = each((u16(528), 3, 200), (u16(14488), 12, 60))
  market = covariance.estimate(samples.market(seed, size + 1, length))
  expect_solved(market_problem(market, seed, 300.0, 1.0))
}

test "a subspace finds what the whole matrix does, or hands over to it" {
  (seed, length) = each((u16(1), 20), (u16(2), 90))
  market = covariance.estimate(samples.market(seed, 71, length))
  problem = market_problem(market, seed, each(0.0, 300.0), each(0.5, 6.0))
  (quick, plain) = (solve_within(problem, each(4, 70)), solve_within(problem, 0))
  expect quick.is_exact == plain.is_exact
  for i, value in plain.values { expect (quick.values[i] / value - 1.0).abs() < 1e-8 }
}

test "a large problem isn't given up if its budget is just more than its hedges take" (seed: u8) {
  market = covariance.estimate(samples.market(seed, 71, 40))
  var problem = market_problem(market, seed, 1e4, 0.5)
  exposures = List.filled(70, 1.0)
  var point = Point { exposures, marginals: exposures }, method = Method.whole(problem.matrix())
  method.scale(problem, 1.0, edit point)
  first_level = problem.typical_level(point)
  for power in 0..6 {
    expect method.minimize(problem, first_level / (10.0).powi(power), edit point)
  }

  problem.budget = each(1.01, 1.2) * problem.cost(point.exposures)
  expect solve(problem).is_exact
}

// Factoring the whole matrix takes a hundred times as long, in a large portfolio.
test "a subspace reaches every level that a search can, however much is fixed" {
  set_time_limit(120s)
  (seed, length) = each((u16(1), 20), (u16(2), 90), (u16(3), 400))
  market = covariance.estimate(samples.market(seed, 301, length))
  problem = market_problem(market, seed, each(0.0, 1e3, 1e6), 0.5)
  exposures = List.filled(300, 1.0)
  image = problem.among().times(exposures)
  var point = Point { exposures, marginals: List.filled_by(300, i => image[i] + problem.fixed[i]) }
  var method = Method.within(Subspace.new(150, exposures, image))
  var level = problem.typical_level(point)
  lowest = level * min_level_ratio
  while level > lowest {
    expect method.minimize(problem, level, edit point) and method is :within(_)
    level /= 50.0
  }
}

test "a search that meets the budget exactly, but not the shares, stops" {
  var search = LevelSearch { log_level: 6.0 }
  expect search.advance(-0.5) and search.log_level == 7.0
  expect not search.advance(-3e-17)
}
