import random
import ./limits { Limits }
import ./portfolio { Holding, Portfolio }
import ./samples { free, locked, uniform }
import ./trades { Terms }

// Returns the changes where a descent from today ends, in whole units.
fn ends_at(
  take holdings: List<Holding>,
  covariance: Covariance,
  limits: Limits,
  may_keep_cash: Bool = false,
) -> List<F64>? {
  held = Portfolio { holdings, cash: 0 }
  setting = Setting { held, covariance, terms: Terms {}, limits, excess: :sell_down }
  ranges = setting.ranges(held.total_value())
  region = try Region.of(setting, ranges, may_keep_cash)
  region.descend(ranges.map(_ => 0.0)).0.changes.map(change => change.round())
}

test "with room to spare, a descent finds the balance" {
  expect ends_at([free(450, 1.0), free(450, 1.0)], uniform([0.2, 0.1], 0.3), Limits {})
    == [-150.0, 150.0]
}

test "what a quiet holding can't take is shared among the others" {
  holdings = [free(700, 1.0), free(200, 1.0), free(100, 1.0)]
  limits = Limits { max_weights: Map.of_pairs([(2, portfolio.Limit(20))]) }
  covariance = uniform([0.1, 0.1, 0.001], 0.2)
  expect ends_at(holdings, covariance, limits) == [-300.0, 200.0, 100.0]
  expect ends_at(holdings, covariance, limits, may_keep_cash: true) is none
}

test "the allowance all goes where it helps most" {
  holdings = [free(500, 1.0), free(300, 1.0), free(150, 1.0), free(50, 1.0)]
  expect ends_at(holdings, uniform([0.1; 4], 0.5), Limits { max_sales: 5 })
    == [-50.0, 0.0, 0.0, 50.0]
}

test "once the rest are full, a holding with a target of 0 is sold into cash" {
  holdings = [free(200, 1.0), free(300, 1.0), free(500, 0.0)]
  limits = Limits { max_weights: Map.of_pairs([(0, portfolio.Limit(30)), (1, 30)]) }
  found = ends_at(holdings, uniform([0.1; 3], 0.5), limits, may_keep_cash: true)
  expect found == [100.0, 0.0, -500.0]
}

test "a descent finds its way out of a negative risk" {
  var covariance = uniform([0.1; 3], 0.0)
  covariance.correlations =
    samples.correlations_by(3, (a, b) => if b == 0 { [-0.5, 0.5][a - 1] } else { 0.0 })
  holdings = [locked(10_000, none), free(900, 0.0), free(100, 1.0)]
  expect ends_at(holdings, covariance, Limits { max_sales: 5 }) == [-550.0, 550.0]
}

test "rounding starts from where a descent ends, even if that isn't the bottom" {
  var rng = random.new(each(0..4))
  holdings = List.filled_by(100, _ => free(rng.below(1_000_000), F64(1 + rng.below(3))))
  (held, limits) = (Portfolio { holdings, cash: 0 }, Limits { max_sales: 25 })
  covariance = covariance.estimate(samples.market(rng.below(100), 100, 120))
  setting = Setting { held, covariance, terms: Terms {}, limits }
  region = Region.of(setting, setting.ranges(held.total_value()), false) else never
  (aim, distance) = region.descend(region.calmed(holdings.map(_ => 0.0), 30))
  expect region.point_at(region.nearest(aim)).distance <= distance + 1e-4
}

test "the slopes are those of the distance" (seed: u8) {
  covariance = covariance.estimate(samples.market(seed, 4, 30))
  holdings = [free(900, 1.0), free(500, 3.0), locked(300, 1.0), locked(10, none)]
  held = Portfolio { holdings, cash: 0 }
  setting = Setting { held, covariance, terms: Terms {}, limits: Limits {} }
  region = Region.of(setting, setting.ranges(1710), false) else never
  point = region.point_at([0.0, 0.0])
  expected = Targets.of(holdings, covariance).distance(risk.measure(covariance, held.values()))
  if not expected.is_finite() { return }

  expect (point.distance / expected).is_near(1.0, 1e-9)
  (above, below) = (region.point_at([0.001, 0.0]).distance, region.point_at([-0.001, 0.0]).distance)
  slope = (above * above - below * below) / 0.004
  expect region.aim_at(point).slopes[0].is_near(slope, 1e-9 + 1e-4 * slope.abs())
}
