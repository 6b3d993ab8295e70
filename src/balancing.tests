import random
import ./money { Amount, Money }
import ./portfolio { Holding }
import ./samples { free, locked, uniform }

// Returns the quantities after the proposed trades.
fn outcome(take holdings: List<Holding>, covariance: Covariance, cash: Amount = 0) -> List<Int>? {
  list = try balanced_list(Portfolio { holdings, cash }, covariance, Terms {}).trades
  list.after().holdings.map(holding => Int(holding.quantity))
}

test "the calmer holding gets more of the money" {
  expect outcome([free(450, 1.0), free(450, 1.0)], uniform([0.2, 0.1], 0.3)) == [300, 600]
}

test "cash alone is invested" {
  expect outcome([free(0, 1.0), free(0, 1.0)], uniform([0.2, 0.1], 0.3), 900) == [300, 600]
}

test "a balanced portfolio is left alone, and so is an empty one" {
  (first, second) = each((300, 600), (0, 0))
  expect outcome([free(first, 1.0), free(second, 1.0)], uniform([0.2, 0.1], 0.3)) is none
}

test "nothing is proposed if a whole lot would overshoot" {
  holdings = [free(560, 1.0), free(440, 1.0)]
  covariance = uniform([0.1, 0.1], 0.0)
  expect outcome(holdings.map(one => Holding { ..one, lot: 60 }), covariance) == [500, 500]
  expect outcome(holdings.map(one => Holding { ..one, lot: 120 }), covariance) is none
  expect outcome(holdings.map(one => Holding { ..one, lot: 121 }), covariance) is none
}

test "a gain of just over 0.01 points is proposed, and one of just under isn't" {
  covariance = uniform([0.1, 0.1], 0.0)

  // Each unit too many puts these 0.000283 points from their targets.
  expect outcome([free(500_036, 1.0), free(499_964, 1.0)], covariance) == [500_000, 500_000]
  expect outcome([free(500_035, 1.0), free(499_965, 1.0)], covariance) is none
}

test "of two lists within 0.01 points of each other, the one that goes less far wins" {
  // Each tenth of the way gains 0.0037 points, so only every third is clearly better.
  holdings = [free(500_130, 1.0), free(499_870, 1.0)]
  expect outcome(holdings, uniform([0.1, 0.1], 0.0)) == [500_013, 499_987]
}

test "selling all that has a target isn't proposed" {
  expect outcome([locked(0, 1.0), locked(500, none), free(100, 0.0)], uniform([0.1; 3], 0.2))
    is none
}

test "trades may start from a negative risk, but never end at one" {
  var covariance = uniform([0.1; 4], 0.0)
  covariance.correlations =
    samples.correlations_by(4, (a, b) => if a + b == 1 { -0.5 } else { 0.0 })

  // The second's part of the variance is -400, and the last two's are their squares.
  holdings: List<Holding> = [locked(100, none), locked(40, 1.0), free(10, 1.0), free(0, 1.0)]
  expect outcome(holdings, covariance, 10) is none
  expect outcome(holdings, covariance, 190) == [100, 40, 100, 100]
}

test "a target of 0 sells the holding, and one with no risk is left alone" {
  holdings: List<Holding> = [free(100, 0.0), free(100, 1.0), free(100, 1.0)]
  expect outcome(holdings, uniform([0.1, 0.1, 0.0], 0.2)) == [0, 200, 100]
}

test "an odd lot stays even for a target of 0, and the others are balanced around it" {
  var covariance = uniform([0.1, 0.1, 0.1], 0.0)
  covariance.correlations = samples.correlations_by(3, (a, b) => if a + b == 1 { 0.5 } else { 0.0 })

  holdings: List<Holding> = [Holding { ..free(1600, 0.0), lot: 1000 }, free(0, 1.0), free(0, 1.0)]

  // 435 × (435 + 0.5 × 600) is the nearest to 565 × 565.
  expect outcome(holdings, covariance) == [600, 435, 565]
}

test "the others lean away from what moves with a locked holding" {
  var covariance = uniform([0.1, 0.1, 0.1], 0.0)
  covariance.correlations = samples.correlations_by(3, (a, b) => {
    if a == b { 1.0 } else if a + b == 1 { 0.5 } else { 0.0 }
  })

  // 100 × (100 + 0.5 × 600) = 200 × 200
  expect outcome([locked(600, none), free(150, 1.0), free(150, 1.0)], covariance) == [600, 100, 200]
}

test "balancing the others isn't proposed if it takes a locked holding further from its target" {
  covariance = uniform([0.2, 0.2, 0.02], 0.0)
  others = [free(500, 1.0), free(500, 1.0)]
  expect outcome([locked(800, 1.0)] + others, covariance) is none
  expect outcome([locked(800, none)] + others, covariance) == [800, 91, 909]
}

test "when a hedge puts the targets out of reach, the rest are still balanced" {
  var covariance = uniform([0.1, 0.1, 0.1, 0.1], 0.0)
  covariance.correlations = samples.correlations_by(4, (a, b) => {
    if a == b { 1.0 } else if a + b == 1 { -0.5 } else { 0.0 }
  })

  holdings: List<Holding> = [locked(5000, none), free(0, 1.0), free(900, 10.0), free(100, 10.0)]
  proposed = balanced_list(Portfolio { holdings, cash: 0 }, covariance, Terms {})
  expect not proposed.has_exact_goals
  expect outcome(holdings, covariance) == [5000, 0, 500, 500]
}

test "a large holding that's only a slight hedge is balanced, while a strong one is left" {
  var covariance = uniform([0.2, 0.02, 0.1, 0.1], 0.0)
  covariance.correlations = samples.correlations_by(4, (a, b) => {
    if b == 0 { [-0.4, -0.05, 0.0][a - 1] } else { 0.0 }
  })

  // After the locked holding come bonds, gold and shares. The gold has nearly all of their risk.
  holdings: List<Holding> = [locked(1000, none), free(50, 1.0), free(900, 1.0), free(100, 1.0)]

  // 526 × (526 − 0.05 × 2000) is the nearest to 474 × 474.
  expect outcome(holdings, covariance) == [1000, 50, 526, 474]
}

// A locked stake, and holdings that move with it or against it, and with each other.
fn draw_stake_and_others(seed: u16, size: Size) -> (Portfolio, Covariance) {
  var rng = random.new(seed)
  loadings = List.filled_by(size, i => {
    if i == 0 { (1.0, 0.0) } else { (1.1 * rng.float() - 0.7, rng.float() - 0.3) }
  })

  var covariance = uniform(List.filled_by(size, _ => 0.02 + 0.2 * rng.float()), 0.0)
  covariance.correlations = samples.correlations_by(size, (a, b) => {
    loadings[a].0 * loadings[b].0 + loadings[a].1 * loadings[b].1
  })

  holdings = List.filled_by(size, i => {
    if i == 0 { return locked(rng.below(500_000), none) }
    free(1 + rng.below(1 + rng.below(100_000)), F64(1 + rng.below(3)))
  })

  (Portfolio { holdings, cash: Money(rng.below(2) * 1000) }, covariance)
}

// Locks the holdings whose bits are set, with blank targets.
fn choose_with_locks(held: Portfolio, covariance: Covariance, bits: Int) -> Proposal {
  holdings = List.filled_by(held.holdings.size, i => {
    if (bits >> i) & 1 == 1 { locked(held.holdings[i].quantity, none) } else { held.holdings[i] }
  })

  balanced_list(Portfolio { holdings, cash: held.cash }, covariance, Terms {})
}

fn expect_only_needed_hedges(seed: u16, size: Size) {
  (held, covariance) = draw_stake_and_others(seed, size)
  by_locks = List.filled_by(1 << size, bits => choose_with_locks(held, covariance, bits))
  proposed = by_locks[0]
  hedge_bits = proposed.hedges.sum(i => 1 << i)
  expect by_locks[hedge_bits].has_exact_goals
  expect by_locks[hedge_bits].trades?.trades == proposed.trades?.trades

  // With no trades, a second try may leave more than these.
  needed_bits = around_hedges(held, covariance, Terms {}).hedges.sum(i => 1 << i)
  for bits in 0..needed_bits {
    if bits & needed_bits == bits { expect not by_locks[bits].has_exact_goals }
  }
}

test "the trades are those of locking enough hedges by hand, and none that could be spared" (
  seed: u16,
) {
  expect_only_needed_hedges(seed, each(3, 4, 6))
}

test "hedges that can be spared only together aren't left" { expect_only_needed_hedges(3119, 6) }

test "the trades are those of locking the hedges by hand after a second try too" {
  expect_only_needed_hedges(49788, 6)
}

// The distance from the targets, from its definition in the README.
fn plain_distance(holdings: [Holding], left: [Int], covariance: Covariance) -> F64 {
  var parts = List<F64>(), targets = List<F64>()
  for a, holding in holdings {
    if left.has(a) { continue }

    target = holding.target else continue
    var part = 0.0
    for b, other in holdings {
      part += F64(holding.value()) * F64(other.value()) * covariance.at(a, b)
    }

    parts.push(part)
    targets.push(target)
  }

  if parts.sum() <= 0.0 { return F64.infinity() }
  gaps = List.filled_by(parts.size, i => parts[i] / parts.sum() - targets[i] / targets.sum())
  gaps.map(gap => gap * gap).sum().sqrt()
}

// Checks the second try for hedges against locking them by hand, and returns what it gained.
fn gain_from_second_try(seed: u16) -> F64? {
  var (held, covariance) = draw_stake_and_others(seed, 5)
  for edit holding in held.holdings { holding.lot = 500 * (1 + Int(seed) % 20) }
  (first, proposed) =
    (around_hedges(held, covariance, Terms {}), balanced_list(held, covariance, Terms {}))
  negative = [1, 2, 3, 4].filter(i => first.risk_before.contributions[i] < 0.0)
  by_hand = balanced_list(first.held.with_locked(negative), covariance, Terms {})
  if first.trades is not none or by_hand.trades is none {
    expect proposed == first
    return none
  }

  after = (by_hand.trades else never).after().holdings
  counted = List.filled_by(5, i => Holding { ..held.holdings[i], quantity: after[i].quantity })
  gain = plain_distance(held.holdings, first.hedges, covariance)
    - plain_distance(counted, first.hedges, covariance)
  if gain >= 0.01 {
    expect proposed.trades == by_hand.trades and negative.all(i => proposed.hedges.has(i))
  } else {
    expect proposed == first
  }

  gain
}

test "with no trades, all that lowers today's risk is left, but only for a gain of a point" {
  gains =
    List.filled_by(4000, at => gain_from_second_try(u16(24_000 + at))).filter_map(gain => gain)
  expect gains.any(gain => 0.0 < gain < 0.01) and gains.any(gain => 0.01 <= gain < 0.02)
}

type Kind = free | locked | locked_without_target
data Drawn { quantity: u16, price_cents: u16, lot: u8, target: u8, kind: Kind }
type SomeDrawn = List<Drawn> where 1 <= it.size <= 10

test "any balanced list comes closer, in whole lots, and loses only its fees" (
  drawn: SomeDrawn,
  seed: u8,
  cash: u32,
  fee: u8,
  basis_points: u8,
) {
  holdings = drawn.map(one => Holding {
    name: "X",
    quantity: one.quantity,
    price: money.PerUnit.units((Int(one.price_cents) + 1) * 10_000),
    lot: Int(one.lot) + 1,
    target: if one.kind is :locked_without_target { none } else { F64(one.target) },
    is_locked: one.kind is not :free,
  })

  held = Portfolio { holdings, cash: Money.units(cash) }
  covariance = covariance.estimate(samples.market(seed, holdings.size, 20))
  fees = trades.Fees { fixed: Money(fee), percent: money.Percent.units(Int(basis_points) * 100) }
  proposed = balanced_list(held, covariance, Terms { fees })
  list = proposed.trades else return

  after = list.after()
  expect plain_distance(after.holdings, proposed.hedges, covariance)
    < plain_distance(holdings, proposed.hedges, covariance)
  expect proposed.hedges.all(i => list.trades[i].quantity == 0 and not holdings[i].is_locked)
  expect after.holdings.any(holding => holding.quantity > 0)

  // With prices in whole cents, the fees are all that we lose.
  expect after.total_value() == held.total_value() - list.total_fees()
  for i, holding in holdings {
    change = after.holdings[i].quantity - holding.quantity
    expect change % holding.lot == 0 and (change == 0 or not holding.is_locked)
  }
}
