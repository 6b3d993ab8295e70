// Compares each list with those that tighter limits give, on made-up portfolios with no fees.
import random
import ./choosing
import ./covariance { Covariance }
import ./limits { Limits }
import ./money
import ./plain_limits { Rules, lots_of }
import ./portfolio { Holding, Limit, Portfolio }
import ./proposal { Proposal }
import ./risk { Targets }
import ./samples { free, locked }
import ./trades { Terms }

// How far a holding moves with the market, with its sector and by itself.
data Moves { market: F64, sector: F64, own: F64 }

fn draw_between(edit rng: random.Rng, low: F64, high: F64) -> F64 {
  low + (high - low) * rng.float()
}

fn whole(number: F64) -> Int {
  number.round().to_int() else panic("made-up amounts are small")
}

type Oddity = stake | deposit | building

// Ordinary holdings of about 200,000 each, some of which hedge the market, and then an odd one.
fn draw_portfolio(oddity: Oddity, seed: Int, size: Size) -> (Portfolio, Covariance) {
  var rng = random.new(u64(seed)), holdings = List<Holding>(), moves = List<Moves>()
  (hedging, lots) = (draw_between(edit rng, 0.0, 0.3), rng.below(4))
  for _ in 0..size {
    (price, lot) = (rng.between(10, 300), [1, Int(10).pow(rng.below(3)), 100, 500][lots])
    count = whole((12.0 + 0.9 * rng.normal()).exp() / F64(price * lot))
    holdings.push(Holding {
      ..free(count * lot, F64(1 + rng.below(3))),
      price: money.PerUnit(price),
      lot,
    })

    scale = if rng.float() < hedging { -0.35 } else { 1.0 }
    moves.push(Moves {
      market: scale * draw_between(edit rng, 0.01, 0.06),
      sector: scale * draw_between(edit rng, 0.0, 0.03),
      own: scale * draw_between(edit rng, 0.015, 0.06),
    })
  }

  worth = holdings.map(holding => F64(holding.value())).sum()
  target = [1.0, 2.0, 4.0, 10.0][rng.below(4)]
  match oddity {
    :stake => {
      holdings.push(locked(whole(worth * draw_between(edit rng, -1.6, 2.0).exp()), none))
      moves.push(Moves { market: 0.06, sector: 0.02, own: 0.04 })
    }
    :deposit => holdings.push(free(whole(worth * draw_between(edit rng, 0.0, 0.1)), target))
    :building => {
      price = money.PerUnit(whole(worth * draw_between(edit rng, 0.15, 0.9)))
      holdings.push(Holding { ..free(1, target), price })
      moves.push(Moves { market: draw_between(edit rng, 0.01, 0.05), sector: 0.01, own: 0.03 })
    }
  }

  months = rng.between(36, 120)
  rows = List.filled_by(months, month => {
    (market, sectors) = (rng.normal(), List.filled_by(6, _ => rng.normal()))
    var row = List.filled_by(moves.size, i => {
      moves[i].market * market + moves[i].sector * sectors[i % 6] + moves[i].own * rng.normal()
    })

    if oddity is :deposit {
      row.push(if month < months / 2 { 0.003 } else { 0.0031 })
    }

    row
  })

  (Portfolio { holdings, cash: 0 }, covariance.estimate(samples.periods_of(rows)))
}

// No limits, then limits on sales, and then maximums of a few times an equal weight.
fn limits_to_compare(count: Size) -> List<Limits> {
  by_sales = [5, 10, 15, 20, 30, 40, 60].map(limit => Limits { max_sales: money.Percent(limit) })
  by_weights = [2, 4, 8].filter(times => times < count).map(times => {
    limit = Limit.of(money.Percent.units(times * 1_000_000 / count)) else never
    Limits { max_weights: Map.of_pairs(List.filled_by(count, i => (i, limit))) }
  })

  [Limits {}] + by_sales + by_weights
}

// A list that sells everything down to its maximum is preferred, however close another comes.
fn could_replace(other: Proposal, proposed: Proposal, limits: Limits) -> Bool {
  rules = Rules { held: proposed.held, terms: Terms {}, limits }
  rules.list(lots_of(other)) is not none
    and not rules.leaves_spare_cash(lots_of(other))
    and (rules.still_over(other.after()).is_empty()
      or not rules.still_over(proposed.after()).is_empty())
}

// Returns the least part that any list gets of the gain of another that would be allowed in its
// place. A list that ends within a point of the other counts as getting all of it.
fn worst_part(oddity: Oddity, seed: Int, size: Size) -> F64 {
  (held, covariance) = draw_portfolio(oddity, seed, size)
  all_limits = limits_to_compare(held.holdings.size)
  proposals = all_limits.map(limits => choosing.choose(held, covariance, Terms {}, limits))
  targets = Targets.of(proposals[0].held.holdings, covariance)
  now = targets.distance(proposals[0].risk_before)
  var worst = 1.0
  for at, proposed in proposals {
    reached = targets.distance(proposed.risk_after)
    for other in proposals {
      closer = targets.distance(other.risk_after)
      if reached <= closer + 0.01 or not could_replace(other, proposed, all_limits[at]) { continue }

      worst = min(worst, if now.is_finite() { (now - reached) / (now - closer) } else { 0.0 })
    }
  }

  worst
}

test "beside a building, a tighter limit never gives a much closer list" {
  set_time_limit(120s)
  expect worst_part(:building, each(0..6), each(13, 30, 80)) >= 0.8
}

test "beside a large stake, a tighter limit never gives a much closer list" {
  set_time_limit(120s)

  // The balanced weights are good beside most stakes, so most of these are where they aren't.
  (seed, size) = each((0, 13), (24, 13), (63, 13), (0, 30), (12, 30), (51, 30), (62, 30), (0, 80))
  expect worst_part(:stake, seed, size) >= 0.8
}

test "beside a deposit whose rate changed once, a tighter limit never gives a much closer list" {
  set_time_limit(120s)
  expect worst_part(:deposit, each(0..3), each(13, 30, 80)) >= 0.8
}

test "no tighter limit gives a much closer list when a deposit draws descents from a narrow dip" {
  set_time_limit(120s)
  (seed, size) = each((13_065, 42), (13_112, 21), (13_257, 18), (101_033, 122))
  expect worst_part(:deposit, seed, size) >= 0.8
}
