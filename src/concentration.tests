import ./samples { uniform }

test "a hundred holdings are a hundred bets, or nearly one" {
  (correlation, expected) = each((0.0, 100.0), (0.99, 1.01))
  covariance = uniform(List.filled(100, 0.1), correlation)
  values = List.filled(100, 5.0)
  count = independent_bets(covariance, values, risk.measure(covariance, values)) else 0.0
  expect count.is_near(expected, 0.001)
}

test "small holdings that move together outrank a large one that doesn't" {
  var covariance = uniform([0.1, 0.1, 0.1, 0.1, 0.1, 0.0], 0.0)
  covariance.correlations = samples.correlations_by(6, (a, b) => {
    if a == b { 1.0 } else if a < 3 and b < 3 { 0.9 } else { 0.0 }
  })

  values = [10.0, 11.0, 10.0, 25.0, 0.0, 40.0]
  measured = risk.measure(covariance, values)
  found = bets(covariance, values, measured)
  expect found.map(bet => (bet.leader, bet.size, bet.value)) == [(1, 3, 31.0), (3, 1, 25.0)]
  expect (found[0].risk + found[1].risk).is_near(measured.total, 1e-12)
}

// Compares each leader with every holding that's left.
fn plain_bets(covariance: Covariance, values: [F64], measured: Risk) -> List<Bet> {
  var left = measured.largest_first().filter(i => values[i] * covariance.volatilities[i] > 0.0)
  var found = List<Bet>()
  while left.first() is some(leader) {
    var bet = Bet { leader }, others = List<Int>()
    for i in left {
      if covariance.correlations.at(leader, i) >= min_correlation {
        bet.size += 1
        bet.value += values[i]
        bet.risk += measured.contributions[i]
      } else {
        others.push(i)
      }
    }

    found.push(bet)
    left = others
  }

  found.sorted_by(bet => -bet.risk)
}

test "the bets are those that a plain search finds" (seed: u8) {
  size = each(1, 9, 40)
  covariance = covariance.estimate(samples.starting_at(samples.market(seed, size + 2, 20), [20, 5]))
  values = List.filled_by(size + 2, i => F64((i + seed) % 5))
  measured = risk.measure(covariance, values)
  expect bets(covariance, values, measured) == plain_bets(covariance, values, measured)
}
