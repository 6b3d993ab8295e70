import random
import ./limits { Limits }
import ./plain_limits { Rules }
import ./portfolio { Holding, Limit, Portfolio }
import ./room { Excess }
import ./samples { free, uniform }
import ./trades { Terms }

fn fitted(rules: Rules, changes: List<F64>, excess: Excess = :sell_down) -> List<Int>? {
  covariance = uniform(rules.held.holdings.map(_ => 0.1), 0.0)
  setting = Setting {
    held: rules.held,
    covariance,
    terms: rules.terms,
    limits: rules.limits,
    excess,
  }

  fit(Aim.even(changes), setting)
}

fn rules_for(quantities: [Int], lot: Int, take limits: Limits, fee: money.Amount = 0) -> Rules {
  holdings = quantities.map(quantity => Holding { ..free(quantity, 1.0), lot })
  Rules {
    held: Portfolio { holdings, cash: 0 },
    terms: Terms { fees: Fees { fixed: fee } },
    limits,
  }
}

fn all_at_most(limit: Limit, count: Size) -> Limits {
  Limits { max_weights: Map.of_pairs(List.filled_by(count, i => (i, limit))) }
}

test "what one holding can't take goes to the others" {
  expect fitted(rules_for([800, 100, 100], 1, all_at_most(40, 3)), [-700.0, 700.0, 0.0])
    == [-500, 300, 200]
}

test "cash is left once all are full, and fees count" {
  changes = [0.0, 0.0, 0.0]
  expect fitted(rules_for([800, 100, 100], 50, all_at_most(30, 3)), changes) == [-10, 4, 4]
  expect fitted(rules_for([800, 100, 100], 50, all_at_most(30, 3), 0.01), changes) == [-11, 3, 3]
}

test "holdings that tie share the allowance, and a finer lot takes what's left of it" {
  var rules = rules_for([400, 400, 200, 0], 100, Limits { max_sales: 15 })
  (rules.held.holdings[2].lot, rules.held.holdings[3].lot) = (1, 1)
  expect fitted(rules, [-300.0, -300.0, -100.0, 700.0]) == [-1, 0, -50, 150]
}

test "a holding can't be sold down beyond the allowance" {
  rules = rules_for([800, 200], 1, Limits { ..all_at_most(50, 2), max_sales: 29.9 })
  expect fitted(rules, [-300.0, 300.0]) is none
  expect fitted(rules, [-300.0, 300.0], :may_stay) == [-299, 299]
}

test "if only some purchases' fees leave room for a last lot, those are made" {
  // A holding may have 2,000 while the total is 10,000, which leaves three fees of 10.
  var rules = rules_for([1500, 1500, 1500, 1500], 500, all_at_most(20, 4), 10)
  rules.held.cash = 4030
  expect fitted(rules, List.filled(4, 500.0)) == [1, 1, 1, 0]
}

test "whatever the aim, the lots keep the limits and leave no spare cash" (seed: u32) {
  var rng = random.new(seed)
  holdings = List.filled_by(1 + rng.below(8), _ => Holding {
    ..free(rng.below(3000), F64(rng.below(4))),
    price: money.PerUnit.units(rng.between(100, 40_000_000)),
    lot: Int(10).pow(rng.below(4)),
  })

  var limits = Limits { max_sales: Limit.of(money.Percent(rng.below(150))) }
  for i in 0..holdings.size {
    if rng.below(4) > 0 {
      limits.max_weights[i] = money.Percent.units(rng.below(400_000))
    }
  }

  fees = Fees { fixed: each(0, 9.95), percent: each(0, 0.05, 50) }
  terms = Terms { fees, min_trade: Money(rng.below(2) * rng.below(10_000)) }
  rules = Rules { held: Portfolio { holdings, cash: Money(rng.below(50_000)) }, terms, limits }
  excess = each(Excess.all)
  lots = fitted(rules, holdings.map(_ => 20_000.0 * rng.normal()), excess) else {
    expect excess is :sell_down and limits.max_sales is not none
    return
  }

  list = rules.list(lots) else panic("it breaks a rule")
  expect excess is :may_stay or rules.still_over(list.after()).is_empty()
  expect not rules.leaves_spare_cash(lots)
}
