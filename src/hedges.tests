import ./portfolio { Holding }
import ./samples { free, locked, uniform }

fn Plan.distance_at_goals(self, covariance: Covariance) -> F64 {
  now = @held.values()
  values = List.filled_by(now.size, i => @goals.values[i] else now[i])
  Targets.of(@held.holdings, covariance).distance(risk.measure(covariance, values))
}

// The first holding is a locked stake, and the rest are related only to it, by these links.
fn linked_to_stake(volatilities: [F64], links: [F64]) -> Covariance {
  var covariance = uniform(volatilities, 0.0)
  covariance.correlations =
    samples.correlations_by(links.size, (a, b) => if b == 0 { links[a] } else { 0.0 })
  covariance
}

// `link` is the correlation with the locked holding, from -0.02 to 0.02.
data Linked { quantity: u16, target: u8, volatility: u8, link: i8 }
type SomeLinked = List<Linked> where 1 <= it.size <= 5

test "only the hedge that can't carry its share is left, and the others meet their targets" (
  drawn: SomeLinked,
  hedge_quantity: u16,
) {
  others =
    [free(1_500_000, 100.0)] + drawn.map(one => free(30 * Int(one.quantity), 1.0 + F64(one.target)))
  volatilities = [0.2, 0.01, 0.2] + drawn.map(one => 0.1 + F64(one.volatility) / 1000.0)
  links = [1.0, -0.5, 0.1] + drawn.map(one => F64(one.link) / 6400.0)
  covariance = linked_to_stake(volatilities, links)
  holdings = [locked(5_000_000, none), free(hedge_quantity, 100.0)] + others
  found = plan(Portfolio { holdings, cash: 0 }, covariance, Terms {})
  expect found.hedges == [1] and found.distance_at_goals(covariance) <= 1e-6
}

test "a hedge that's all there is to trade can't carry its share either" {
  held = Portfolio { holdings: [locked(5000, none), free(100, 1.0)], cash: 50 }
  expect plan(held, linked_to_stake([0.2, 0.1], [1.0, -0.5]), Terms {}).hedges == [1]
}

// A stake, then bonds that hedge it by these links, and then as many shares.
fn with_bonds(links: [F64], lot: Int) -> (Portfolio, Covariance) {
  shares = links.map(_ => 0.0)
  covariance =
    linked_to_stake([0.2] + links.map(_ => 0.05) + shares.map(_ => 0.2), [1.0] + links + shares)
  others = List.filled_by(2 * links.size, i => Holding { ..free(1000 * (1 + i % 7), 1.0), lot })
  (Portfolio { holdings: [locked(100_000, none)] + others, cash: 0 }, covariance)
}

test "many weak hedges are all balanced, beside a few strong ones" {
  count = each(12, 100)
  links = List.filled_by(count, i => if i % 40 == 5 { -0.55 } else { -0.0001 * F64(1 + i % 9) })
  var (held, covariance) = with_bonds(links, 1)
  for i in 6..=count by 40 { covariance.volatilities[i] = 0.005 }
  expect plan(held, covariance, Terms {}).hedges.sorted() == [6, 46, 86].filter(i => i <= count)
}

test "among many hedges, those that can only just carry their share don't block the trades" {
  count = each(30, 100)
  (held, covariance) = with_bonds(List.filled_by(count, i => -0.08 * F64(i) / F64(count)), 200)
  proposed = balancing.balanced_list(held, covariance, Terms {})
  targets = Targets.of(proposed.held.holdings, covariance)
  expect 0 < proposed.hedges.size < count - 1
  expect targets.distance(proposed.risk_after) < targets.distance(proposed.risk_before) / 2.0
}
