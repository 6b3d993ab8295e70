import random
import ./covariance { Covariance }
import ./limits { Limits }
import ./portfolio { Holding, Portfolio }
import ./risk { Targets }
import ./samples { free }
import ./trades { Terms }

fn distance_after(held: Portfolio, covariance: Covariance, lots: [Int]) -> F64 {
  values = held.values_after(lots)
  Targets.of(held.holdings, covariance).distance(risk.measure(covariance, values))
}

// Returns the part of the best gain that's found beside a building, with many coarse lots to buy.
fn part_beside_a_building(seed: Int) -> F64 {
  var rng = random.new(u64(seed))
  size = rng.between(13, 20)
  building = Holding { ..free(10, 1.0), lot: 10 }
  held = Portfolio { holdings: [building, free(4, 1.0)] + List.filled(size, free(0, 1.0)), cash: 0 }
  covariance = covariance.estimate(samples.market(seed, size + 2, 36))

  // The allowance covers two lots, and only one holding has any that it can sell.
  now = distance_after(held, covariance, List.filled(size + 2, 0))
  var closest = now
  for a in 1..size + 2 {
    for b in a..size + 2 {
      var lots = List.filled(size + 2, 0)
      lots[1] -= 2
      lots[a] += 1
      lots[b] += 1
      closest = min(closest, distance_after(held, covariance, lots))
    }
  }

  limits = Limits { max_sales: 15 }
  setting = Setting { held, covariance, terms: Terms {}, limits }
  lots = best_lots(setting, held.values(), now) else List.filled(size + 2, 0)
  reached = distance_after(held, covariance, lots)
  if reached <= closest + second_look.max_rounding_loss {
    1.0
  } else {
    (now - reached) / (now - closest)
  }
}

test "among more than twelve coarse holdings, the search usually finds the very best list" {
  set_time_limit(120s)
  parts = List.filled_by(20, part_beside_a_building)
  expect parts.count(part => part == 1.0) >= 19 and parts.all(part => part >= 0.8)
}
