import random
import ./covariance
import ./samples

test "a market with a few factors is solved in a few directions" {
  var rng = random.new(1)
  size = 120
  market = covariance.estimate(samples.periods_of(List.filled_by(200, _ => {
    factors = [rng.normal(), rng.normal(), rng.normal(), rng.normal()]
    List.filled_by(size, i => 0.01 * (factors[3] + factors[i % 3] + rng.normal()))
  })))

  parts = List.filled_by(size, i => F64(1 + i % 5))
  start = List.filled(size, 1.0)
  var point = Point { exposures: start, marginals: market.correlations.times(start) }
  var space = Subspace.new(15, start, point.marginals)
  holdings = List.filled_by(size, i => Size(i))
  among = Among { correlations: market.correlations, holdings }
  expect space.minimize(among, List.filled(size, 0.0), parts, edit point)
  for i, marginal in market.correlations.times(point.exposures) {
    expect (point.exposures[i] * marginal / parts[i] - 1.0).abs() < 2e-10
  }
}
