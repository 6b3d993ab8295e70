// Compares each list with those that tighter limits give, on made-up portfolios with no fees.
import random
import ./covariance { Covariance }
import ./limited
import ./limits { Limits }
import ./money
import ./plain_limits { Rules, lots_of }
import ./portfolio { Holding, Limit, Portfolio }
import ./risk { Targets }
import ./rounding { Terms }
import ./samples { free }

// How far a holding moves with the market, with its sector and by itself.
data Moves { market: F64, sector: F64, own: F64 }

fn uniform(edit rng: random.Rng, low: F64, high: F64) -> F64 { low + (high - low) * rng.float() }

fn whole(number: F64) -> Int {
  number.round().to_int() else panic("made-up amounts are small")
}

// Ordinary holdings of about 200,000 each, some of which hedge the market, and then a building.
fn made_up(seed: Int, size: Size) -> (Portfolio, Covariance) {
  var rng = random.new(u64(seed)), holdings = List<Holding>(), moves = List<Moves>()
  (hedging, lots) = (uniform(edit rng, 0.0, 0.3), rng.below(4))
  for _ in 0..size {
    (price, lot) = (rng.between(10, 300), [1, Int(10).pow(rng.below(3)), 100, 500][lots])
    count = whole((12.0 + 0.9 * rng.normal()).exp() / F64(price * lot))
    holdings.push(Holding {
      ..free(count * lot, F64(1 + rng.below(3))),
      price: money.PerUnit(price),
      lot,
    })

    scale = if rng.float() < hedging { -0.35 } else { 1.0 }
    moves.push(Moves {
      market: scale * uniform(edit rng, 0.01, 0.06),
      sector: scale * uniform(edit rng, 0.0, 0.03),
      own: scale * uniform(edit rng, 0.015, 0.06),
    })
  }

  worth = holdings.map(holding => F64(holding.value())).sum()
  target = [1.0, 2.0, 4.0, 10.0][rng.below(4)]
  price = money.PerUnit(whole(worth * uniform(edit rng, 0.15, 0.9)))
  holdings.push(Holding { ..free(1, target), price })
  moves.push(Moves { market: uniform(edit rng, 0.01, 0.05), sector: 0.01, own: 0.03 })

  rows = List.filled_by(rng.between(36, 120), _ => {
    (market, sectors) = (rng.normal(), List.filled_by(6, _ => rng.normal()))
    List.filled_by(moves.size, i => {
      moves[i].market * market + moves[i].sector * sectors[i % 6] + moves[i].own * rng.normal()
    })
  })

  (Portfolio { holdings, cash: 0 }, covariance.estimate(samples.periods_of(rows)))
}

const sales_limits: List<Limit> = [5, 10, 15, 20, 30, 40]

// Returns the least part that any list gets of the gain of another that would be allowed in its
// place. A list that ends within a point of the other counts as getting all of it.
fn worst_part(held: Portfolio, covariance: Covariance) -> F64 {
  all_limits = sales_limits.map(limit => Limits { max_sales: limit })
  proposals = all_limits.map(limits => limited.choose(held, covariance, Terms {}, limits))
  targets = Targets.of(proposals[0].held.holdings, covariance)
  now = targets.distance(proposals[0].risk_before)
  var worst = 1.0
  for at, proposed in proposals {
    rules = Rules { held: proposed.held, terms: Terms {}, limits: all_limits[at] }
    for other in proposals {
      (reached, closer) =
        (targets.distance(proposed.risk_after), targets.distance(other.risk_after))
      if reached <= closer + 0.01 { continue }
      if rules.list(lots_of(other)) is none or rules.leaves_spare_cash(lots_of(other)) { continue }

      worst = min(worst, if now.is_finite() { (now - reached) / (now - closer) } else { 0.0 })
    }
  }

  worst
}

test "a tighter limit never gives a much closer list" {
  set_time_limit(120s)
  (held, covariance) = made_up(each(0..6), each(13, 30, 80))
  expect worst_part(held, covariance) >= 0.8
}
