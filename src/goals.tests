import ./portfolio { Holding }
import ./samples { free, locked, uniform }

fn distance_at_goals(take holdings: List<Holding>, covariance: Covariance) -> F64 {
  held = Portfolio { holdings, cash: 0 }
  (now, goals) = (held.values(), find(held, covariance).values)
  values = List.filled_by(now.size, i => goals[i] else now[i])
  Targets.of(held.holdings, covariance).distance(risk.measure(covariance, values))
}

// `link` is the correlation with the locked holding, from -0.02 to 0.02.
data Drawn { quantity: u16, target: u8, volatility: u8, link: i8 }
type SomeDrawn = List<Drawn> where 1 <= it.size <= 5

// A locked holding's target still counts, so both distances are from the same targets.
test "a hedge that can't carry its share holds the others back no more than if it were locked" (
  drawn: SomeDrawn,
  hedge_quantity: u16,
) {
  others =
    [free(1_500_000, 100.0)] + drawn.map(one => free(30 * Int(one.quantity), 1.0 + F64(one.target)))
  volatilities = [0.2, 0.01, 0.2] + drawn.map(one => 0.1 + F64(one.volatility) / 1000.0)
  links = [1.0, -0.5, 0.1] + drawn.map(one => F64(one.link) / 6400.0)
  var covariance = uniform(volatilities, 0.0)
  covariance.correlations =
    samples.correlations_by(links.size, (a, b) => if b == 0 { links[a] } else { 0.0 })

  family = locked(5_000_000, none)
  when_free = distance_at_goals([family, free(hedge_quantity, 100.0)] + others, covariance)
  when_locked = distance_at_goals([family, locked(hedge_quantity, 100.0)] + others, covariance)
  expect when_free <= when_locked + 1e-6
}
