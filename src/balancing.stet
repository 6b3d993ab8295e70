// Makes the balanced list: the trades toward the weights that would meet the targets if there were
// no lots. It knows nothing of limits, and choosing.stet decides whether it's proposed.
import parallel
import ./covariance { Covariance }
import ./goals { Goals }
import ./hedges
import ./margins
import ./portfolio { Portfolio }
import ./proposal { Proposal }
import ./risk { Risk, Targets }
import ./rounding
import ./trades { Fees, Terms, TradeList }

// What it takes to leave hedges that could carry their share: a whole point.
const min_gain_from_leaving = 0.01

// Going only part of the way to the goals can be better, once lots and locks have had their say.
const steps_to_goals = 10

spec fn is_sound(lots: [Int], held: Portfolio, covariance: Covariance, terms: Terms) -> Bool {
  trades.can_trade(held, terms.fees, lots) and every i, holding in held.holdings {
    trades.is_large_enough(lots[i] * holding.lot, holding.price, terms)
      and (lots[i] == 0 or covariance.has_risk(i))
  }
}

pub fn balanced_list(held: Portfolio, covariance: Covariance, terms: Terms) -> Proposal {
  claim result.is_for(held, covariance)
  claim result.keeps_the_rules(covariance, terms)

  first = around_hedges(held, covariance, terms)
  if first.trades is not none { return first }

  second = around_negative_risks(first.held, first.risk_before, covariance, terms) else return first
  Proposal { ..second, hedges: first.hedges + second.hedges }
}

// A hedge that can only just carry its share takes so much of the money that whole lots can't
// divide the risk. So this leaves every free holding that lowers today's risk, if that's worth it.
fn around_negative_risks(
  held: Portfolio,
  today: Risk,
  covariance: Covariance,
  terms: Terms,
) -> Proposal? {
  claim if result is some(tried) {
    tried.is_for(held, covariance) and tried.keeps_the_rules(covariance, terms)
  }

  negative = List
    .filled_by(held.holdings.size, i => i)
    .filter(i => not held.holdings[i].is_locked and today.contributions[i] < 0.0)
  if negative.is_empty() { return none }

  tried = around_hedges(held.with_locked(negative), covariance, terms)
  targets = Targets.of(held.holdings, covariance)
  gain = targets.distance(today) - targets.distance(tried.risk_after)
  if tried.trades is none or not (gain >= min_gain_from_leaving) { return none }

  Proposal { ..tried, hedges: negative + tried.hedges, has_exact_goals: false }
}

// Leaves the hedges that put the targets out of reach, and balances the rest.
fn around_hedges(held: Portfolio, covariance: Covariance, terms: Terms) -> Proposal {
  claim result.is_for(held, covariance) and result.keeps_the_rules(covariance, terms)

  plan = hedges.plan(held, covariance, terms)
  proposed = toward(plan.goals, plan.held, covariance, terms)
  Proposal {
    ..proposed,
    hedges: plan.hedges,
    has_exact_goals: plan.goals.is_exact and plan.hedges.is_empty(),
  }
}

// Leaving the hedges gives what locking them by hand, with blank targets, would.
pub proof fn hedges_are_as_if_locked(held: Portfolio, covariance: Covariance, terms: Terms) {
  claim if balanced_list(held, covariance, terms) returns left {
    if balanced_list(left.held, covariance, terms) returns by_hand {
      identical(
        Proposal { ..left, hedges: by_hand.hedges, has_exact_goals: by_hand.has_exact_goals },
        by_hand,
      )
    }
  }
}

// Trades toward these goals, and leaves no hedge alone that isn't locked already.
pub fn toward(ideal: Goals, held: Portfolio, covariance: Covariance, terms: Terms) -> Proposal {
  proved require goals.is_for_tradable(ideal.values, held, covariance)

  claim identical(result.held, held) and result.has_its_risks(covariance)
  claim result.keeps_the_rules(covariance, terms)

  untraded = Proposal.untraded(held, covariance, ideal.is_exact)
  lots = best_way(ideal, held, covariance, terms, untraded.distance_before) else return untraded
  untraded.with_trades(priced(held, terms.fees, lots), covariance)
}

fn priced(held: Portfolio, fees: Fees, lots: [Int]) -> TradeList {
  // Every caller has to prove this, so the list is never refused.
  proved require trades.can_trade(held, fees, lots)

  TradeList.of(held, fees, lots) else never
}

// A way to trade, and the values that it would leave.
data Way { lots: List<Int>, values: List<F64> }

// Returns the lots to trade, if any come clearly closer than `now`. The ways that trade less come
// first, and a later one has to be clearly better to win.
fn best_way(
  ideal: Goals,
  held: Portfolio,
  covariance: Covariance,
  terms: Terms,
  now: F64,
) -> List<Int>? {
  proved require goals.is_for_tradable(ideal.values, held, covariance)

  claim if result is some(lots) { is_sound(lots, held, covariance, terms) }

  ways_by_step = parallel.filled_by(steps_to_goals, step => {
    ways_toward(ideal.partway(held, F64(step + 1) / F64(steps_to_goals)), held, covariance, terms)
  })

  var all_lots = List<List<Int>>(), portfolios = List<List<F64>>()
  for ways in take ways_by_step {
    invariant every lots in all_lots { is_sound(lots, held, covariance, terms) }

    for way in take ways {
      all_lots.push(take way.lots)
      portfolios.push(take way.values)
    }
  }

  var best: Int? = none, lowest = now
  for at, distance in Targets.of(held.holdings, covariance).distances(covariance, portfolios) {
    if margins.is_clearly_closer(distance, lowest) { (best, lowest) = (at, distance) }
  }

  all_lots.swap_remove(try best)
}

fn ways_toward(values: [F64?], held: Portfolio, covariance: Covariance, terms: Terms) -> List<Way> {
  proved require goals.is_for_tradable(values, held, covariance)

  claim every way in result { is_sound(way.lots, held, covariance, terms) }

  rounding.toward(values, held, terms).map(lots => Way { values: held.values_after(lots), lots })
}
