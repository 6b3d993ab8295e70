import random
import ./money { Money }
import ./plain_limits { Rules }
import ./portfolio { Holding, Limit }
import ./samples { free, locked }
import ./trades { Fees }

// A made-up market, with any mix of locks, targets of 0, cash and limits. `worth` is what the
// largest holding may be worth, in lots.
fn made_up(seed: Int, size: Size, worth: Int) -> (Rules, Covariance) {
  var rng = random.new(u64(seed))
  has_locks = rng.below(3) == 0
  holdings = List.filled_by(size, i => {
    quantity = (F64(worth + 1) * rng.float() * rng.float()).to_int() else never
    if has_locks and i % 9 == 2 { return locked(3 * quantity, [none, some(1.0)][rng.below(2)]) }
    free(quantity, if i > 0 and rng.below(10) == 0 { 0.0 } else { F64(1 + rng.below(3)) })
  })

  // Maximums are from 0.8 to 4 times an equal weight.
  var limits = Limits {}
  kind = rng.below(4)
  if kind != 0 { limits.max_sales = money.Percent.units(rng.below(300_000)) }
  if kind != 1 {
    for i in 0..size {
      units = min(rng.between(800_000, 4_000_000) / size, 1_000_000)
      if kind == 2 or rng.below(4) > 0 { limits.max_weights[i] = money.Percent.units(units) }
    }
  }

  held = Portfolio { holdings, cash: Money(rng.below(2) * rng.below(1 + worth * size / 20)) }
  (Rules { held, terms: Terms {}, limits }, covariance.estimate(samples.market(seed, size, 120)))
}

fn Rules.choose(self, covariance: Covariance) -> Proposal {
  choose(@held, covariance, @terms, @limits)
}

test "whatever is proposed keeps the rules, by plain arithmetic" (seed: u32) {
  var rng = random.new(seed)
  var (rules, covariance) = made_up(seed, 2 + rng.below(7), 3000)
  for edit holding in rules.held.holdings {
    holding.price = money.PerUnit.units(rng.between(500_000, 3_000_000))
    holding.lot = Int(10).pow(rng.below(4))
  }

  fees = Fees { fixed: Money(rng.below(2) * 5), percent: each(0, 0.1, 50) }
  rules.terms = Terms { fees, min_trade: Money(rng.below(2) * rng.below(500)) }
  unlimited = proposal.choose(rules.held, covariance, rules.terms)
  proposed = rules.choose(covariance)
  expect (proposed.hedges, proposed.risk_before) == (unlimited.hedges, unlimited.risk_before)

  rules.held = copy proposed.held
  if (unlimited.trades is none or rules.list(lots_of(unlimited)) is not none)
      and rules.still_over(unlimited.after()).is_empty() {
    expect proposed == unlimited
  }

  if proposed.trades is none or proposed == unlimited { return }

  expect rules.list(lots_of(proposed)) is not none and gain(proposed, covariance) >= 1e-4
  expect not rules.leaves_spare_cash(lots_of(proposed))
}

fn lots_of(proposed: Proposal) -> List<Int> {
  after = proposed.after()
  List.filled_by(after.holdings.size, i => {
    (after.holdings[i].quantity - proposed.held.holdings[i].quantity) / after.holdings[i].lot
  })
}
