import random
import ./money { Money }
import ./plain_limits { Rules, lots_of }
import ./plain_search { Best }
import ./portfolio { Holding, Limit }
import ./risk { Targets }
import ./samples { free, locked }
import ./trades { Fees }

// A made-up market, with any mix of locks, targets of 0, cash and limits. `worth` is what the
// largest holding may be worth, in lots.
fn draw_rules(seed: Int, size: Size, worth: Int) -> (Rules, Covariance) {
  var rng = random.new(u64(seed))
  has_locks = rng.below(3) == 0
  holdings = List.filled_by(size, i => {
    quantity = (F64(worth + 1) * rng.float() * rng.float()).to_int() else never
    if has_locks and i % 9 == 2 { return locked(3 * quantity, [none, some(1.0)][rng.below(2)]) }
    free(quantity, if i > 0 and rng.below(10) == 0 { 0.0 } else { F64(1 + rng.below(3)) })
  })

  // Maximums are from 0.8 to 4 times an equal weight.
  var limits = Limits {}
  kind = rng.below(4)
  if kind != 0 { limits.max_sales = money.Percent.units(rng.below(300_000)) }
  if kind != 1 {
    for i in 0..size {
      units = min(rng.between(800_000, 4_000_000) / size, 1_000_000)
      if kind == 2 or rng.below(4) > 0 { limits.max_weights[i] = money.Percent.units(units) }
    }
  }

  held = Portfolio { holdings, cash: Money(rng.below(2) * rng.below(1 + worth * size / 20)) }
  (Rules { held, terms: Terms {}, limits }, covariance.estimate(samples.market(seed, size, 120)))
}

fn proposed_for(rules: Rules, covariance: Covariance) -> Proposal {
  choose(rules.held, covariance, rules.terms, rules.limits)
}

test "whatever is proposed keeps the rules, by plain arithmetic" (seed: u32) {
  var rng = random.new(seed)
  var (rules, covariance) = draw_rules(seed, 2 + rng.below(7), 3000)
  for edit holding in rules.held.holdings {
    holding.price = money.PerUnit.units(rng.between(500_000, 3_000_000))
    holding.lot = Int(10).pow(rng.below(4))
  }

  fees = Fees { fixed: Money(rng.below(2) * 5), percent: each(0, 0.1, 50) }
  rules.terms = Terms { fees, min_trade: Money(rng.below(2) * rng.below(500)) }
  unlimited = without_limits(rules.held, covariance, rules.terms)
  proposed = proposed_for(rules, covariance)
  expect (proposed.hedges, proposed.risk_before) == (unlimited.hedges, unlimited.risk_before)

  // A search without limits doesn't sell into cash either.
  if unlimited != balancing.balanced_list(rules.held, covariance, rules.terms) {
    no_limits = Rules { held: unlimited.held, terms: rules.terms, limits: Limits {} }
    expect not no_limits.leaves_spare_cash(lots_of(unlimited))
  }

  // From here on the hedges are locked by hand, which changes nothing.
  rules.held = copy proposed.held
  if not proposed.hedges.is_empty() {
    expect proposed_for(rules, covariance).trades == proposed.trades
  }

  if (unlimited.trades is none or rules.list(lots_of(unlimited)) is not none)
      and rules.still_over(unlimited.after()).is_empty() {
    expect proposed == unlimited
  }

  if proposed.trades is none or proposed == unlimited { return }

  expect rules.list(lots_of(proposed)) is not none and proposed.gain() >= 1e-4
  expect not rules.leaves_spare_cash(lots_of(proposed))
}

// Returns the least percentage of the total that covers this part.
fn just_enough(part: Money, total: Money) -> Limit {
  money.Percent.units((part.units * 1_000_000).ceil_div(total.units))
}

test "a second kind of limit that the trades only just keep doesn't change them" {
  var (rules, covariance) = draw_rules(each(0..16), 5, 1_000_000)
  if rules.limits.max_sales is not none { rules.limits.max_weights.clear() }
  proposed = proposed_for(rules, covariance)
  list = proposed.trades else return
  total = rules.held.total_value()
  if rules.limits.max_sales is none {
    rules.limits.max_sales = just_enough(list.sales(), total)
  } else {
    for i, holding in list.after().holdings {
      rules.limits.max_weights[i] = just_enough(holding.value(), total)
    }
  }

  expect proposed_for(rules, covariance) == proposed
}

test "a holding that never varies isn't sold down, and doesn't keep the others from it" {
  held = Portfolio { holdings: [free(500, 1.0), free(50, 1.0), free(450, 1.0)], cash: 0 }
  limits = Limits { max_weights: Map.of_pairs([(0, Limit(10)), (2, 20)]) }
  proposed = choose(held, samples.uniform([0.0, 0.1, 0.1], 0.0), Terms {}, limits)
  expect lots_of(proposed) == [0, 250, -250]
}

test "selling down is preferred for any gain at all, and otherwise the other trades go ahead" {
  held = Portfolio { holdings: [free(600, 1.0), free(400, 1.0)], cash: 0 }
  (limit, lots): (Limit, List<Int>) = each((40.1, [-199, 199]), (40, [-100, 100]))
  limits = Limits { max_weights: Map.of_pairs([(0, limit)]) }
  expect lots_of(choose(held, samples.uniform([0.1, 0.1], 0.0), Terms {}, limits)) == lots
}

// Returns the part of the best gain that's proposed, or none if there's no search or nothing to
// gain. If the best sells everything down and the proposal doesn't, that counts as nothing.
fn part_of_best_gain(rules: Rules, covariance: Covariance, find: fn(Rules) -> Best) -> F64? {
  (unlimited, proposed) =
    (without_limits(rules.held, covariance, rules.terms), proposed_for(rules, covariance))
  around = Rules { ..rules, held: proposed.held }
  if proposed == unlimited and around.still_over(proposed.after()).is_empty() { return none }

  targets = Targets.of(proposed.held.holdings, covariance)
  (now, reached) = (targets.distance(proposed.risk_before), targets.distance(proposed.risk_after))
  best = find(around)
  can_sell_down = now - best.sold_down >= 2e-4
  has_sold_down = proposed.trades is not none and around.still_over(proposed.after()).is_empty()
  if can_sell_down and not has_sold_down { return 0.0 }

  lowest = if has_sold_down { best.sold_down } else { best.any_list }
  if not (now - lowest >= 2e-4) { return none }
  if not now.is_finite() {
    return if reached.is_finite() { 1.0 } else { 0.0 }
  }

  // The search may give up 0.01 points for a list that trades less.
  min((now - reached + 1e-4) / (now - lowest), 1.0)
}

fn with_fine_lots(seed: Int, size: Size, starts: Size) -> F64? {
  (rules, covariance) = draw_rules(seed, size, 1_000_000)
  part_of_best_gain(rules, covariance, around => plain_search.wander(around, covariance, starts))
}

test "with fine lots and no fees, the search gets four fifths of the best gain" {
  (size, seed) = (each(3, 6, 12), each(0..12))
  expect (with_fine_lots(seed, size, 3) else 1.0) >= 0.8
}

test "among fifty holdings with fine lots, the search gets four fifths of the best gain" {
  set_time_limit(120s)
  expect with_fine_lots(each(1, 3), 50, 1) is some(part) and part >= 0.8
}

test "the search gets four fifths of a gain that's far from its first starts, or in a narrow dip" {
  (size, seed) = each((3, 22), (3, 600), (5, 1496), (10, 128), (10, 294), (10, 1633))
  expect with_fine_lots(seed, size, 12) is some(part) and part >= 0.8
}

// Few enough lots that every list can be tried.
fn with_coarse_lots(seed: Int, size: Size, fee: money.Amount) -> F64? {
  var (rules, covariance) = draw_rules(seed, size, 14)
  rules.terms.fees.fixed = fee
  part_of_best_gain(rules, covariance, around => plain_search.try_all(around, covariance))
}

test "with a few coarse lots, the search usually finds the very best list" {
  set_time_limit(120s)
  fee: money.Amount = each(0, 0.01)
  parts = List.filled_by(80, seed => with_coarse_lots(seed, 3 + seed % 2, fee))
  expect parts.count(part => part is not none) >= 20 and parts.all(part => (part else 1.0) == 1.0)
}

test "with no limits, the balanced list stands only if it's nearly the best of all lists" {
  set_time_limit(120s)
  seed = each(0..80)
  var (rules, covariance) = draw_rules(seed, 3 + seed % 2, 14)
  rules.limits = Limits {}
  (balanced, proposed) =
    (balancing.balanced_list(rules.held, covariance, rules.terms), proposed_for(rules, covariance))
  expect (proposed.hedges, proposed.has_exact_goals) == (balanced.hedges, balanced.has_exact_goals)

  targets = Targets.of(balanced.held.holdings, covariance)
  (now, reached) = (targets.distance(balanced.risk_before), targets.distance(balanced.risk_after))
  best = plain_search.try_all(Rules { ..rules, held: balanced.held }, covariance).any_list
  if reached <= best + 0.01 or (now.is_finite() and now - reached >= 0.9 * (now - best)) {
    expect proposed == balanced
  } else {
    // It's a search, so it may stop in a dip that's nearly as deep.
    expect targets.distance(proposed.risk_after) <= best + 0.001
  }
}

// Each is a power of ten, and together they span all that the input may hold.
data Extreme {
  price: u8,
  value: u8,
  lot: u8,
  target: u8,
  volatility: u8,
  is_locked: Bool,
  max: Limit?,
}

type SomeExtreme = List<Extreme> where 1 <= it.size <= 8

fn power(drawn: u8, highest: Int) -> Int { Int(10).pow(Int(drawn) % (highest + 1)) }

// The proofs say nothing of a call that overflows, so this looks for one.
test "no amount that's accepted stops the search" (
  drawn: SomeExtreme,
  amounts: [u8; 3],
  max_sales: Limit?,
  seed: u8,
) {
  holdings = drawn.map(one => {
    price = money.PerUnit.units(100 * power(one.price, 13))
    Holding {
      name: "X",
      quantity: money.quantity_worth(Money(power(one.value, 12)), price),
      price,
      lot: money.quantity_worth(Money.units(power(one.lot, 15)), price),
      target: if one.target % 4 == 3 { 0.0 } else { F64(power(one.target, 15)) / 1e6 },
      is_locked: one.is_locked,
    }
  })

  var covariance = covariance.estimate(samples.market(seed, holdings.size, 20))
  covariance.volatilities = drawn.map(one => F64(power(one.volatility, 15)) / 1e9)
  held = Portfolio { holdings, cash: Money.units(power(amounts[0], 14) - 1) }
  terms = Terms {
    fees: Fees { fixed: Money.units(power(amounts[1], 15) - 1), percent: each(0, 50) },
    min_trade: Money.units(power(amounts[2], 15) - 1),
  }

  var limits = Limits { max_sales }
  for i, one in drawn {
    if one.max is some(limit) { limits.max_weights[i] = limit }
  }

  list = choose(held, covariance, terms, each(Limits {}, limits)).trades else return

  // Rounding each value to the cent is all that can add to what we have.
  expect list.after().total_value() + list.total_fees()
    <= held.total_value() + Money.units(holdings.size)
}
