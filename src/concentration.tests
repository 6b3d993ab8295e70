import ./samples { uniform }

test "a hundred holdings are a hundred bets, or nearly one" {
  (correlation, expected) = each((0.0, 100.0), (0.99, 1.01))
  covariance = uniform(List.filled(100, 0.1), correlation)
  values = List.filled(100, 5.0)
  count = independent_bets(covariance, values, risk.measure(covariance, values)) else 0.0
  expect count.is_near(expected, 0.001)
}

test "small holdings that move together outrank a large one that doesn't" {
  var covariance = uniform([0.1, 0.1, 0.1, 0.1, 0.1, 0.0], 0.0)
  covariance.correlations = samples.correlations_by(6, (a, b) => {
    if a == b { 1.0 } else if a < 3 and b < 3 { 0.9 } else { 0.0 }
  })

  values = [10.0, 11.0, 10.0, 25.0, 0.0, 40.0]
  measured = risk.measure(covariance, values)
  found = bets(covariance, values, measured)
  expect found.map(bet => (bet.leader, bet.size, bet.value)) == [(1, 3, 31.0), (3, 1, 25.0)]
  expect (found[0].risk + found[1].risk).is_near(measured.total, 1e-12)
}
