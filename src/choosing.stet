// Chooses the trades to propose. Every run goes through these stages, with limits or without:
//
// 1. The balanced list (balancing.stet), which also settles the hedges for the later stages.
// 2. If that's poor, a search without limits (`without_limits`).
// 3. If the office's limits rule out the list so far, a search within them (`within`).
import ./allowed_lots { AllowedLots }
import ./balancing
import ./covariance { Covariance }
import ./limits { Limits }
import ./margins
import ./portfolio { Portfolio }
import ./proposal { Proposal }
import ./room { Excess, Setting }
import ./search
import ./trades { Terms, TradeList }

// No purchase leaves a holding above its maximum, and the sales are within their limit.
spec fn keeps(proposed: Proposal, limits: Limits) -> Bool {
  list = proposed.trades else return true
  limits.allows_purchases(list) and limits.allows_sales(list)
}

// Whatever ends above its maximum is locked, has no risk or has only an odd lot left.
spec fn leaves_nothing_over(proposed: Proposal, covariance: Covariance, limits: Limits) -> Bool {
  after = proposed.after()
  every i, holding in after.holdings {
    not limits.is_over(after, i)
      or holding.is_locked
      or not covariance.has_risk(i)
      or holding.quantity < holding.lot
  }
}

spec fn is_instead_of(one: Proposal, other: Proposal) -> Bool {
  one.hedges == other.hedges and identical(one.held, other.held)
}

spec fn is_sound(proposed: Proposal, covariance: Covariance, terms: Terms) -> Bool {
  proposed.has_its_risks(covariance) and proposed.keeps_the_rules(covariance, terms)
}

pub fn choose(held: Portfolio, covariance: Covariance, terms: Terms, limits: Limits) -> Proposal {
  spec free = without_limits(held, covariance, terms)

  claim result.is_for(held, covariance) and result.keeps_the_rules(covariance, terms)
  claim keeps(result, limits)

  // The hedges, and so the targets and the distance, are as without limits.
  claim is_instead_of(result, free)

  // Limits that the trades would keep anyway don't change them.
  claim if keeps(free, limits) and leaves_nothing_over(free, covariance, limits) {
    identical(result, free)
  }

  unlimited = without_limits(held, covariance, terms)
  if limits.is_empty() { return unlimited }

  // Each kind of limit is tried alone first, so that the other changes nothing if it's kept anyway.
  if limits.max_sales is not none and not limits.max_weights.is_empty() {
    by_weights = within(unlimited, covariance, terms, Limits { ..limits, max_sales: none })
    if is_allowed_by(limits, by_weights) { return by_weights }

    by_sales = within(unlimited, covariance, terms, Limits { max_sales: limits.max_sales })
    if is_allowed_by(limits, by_sales) and is_sold_down(by_sales, covariance, terms, limits) {
      return by_sales
    }
  }

  within(unlimited, covariance, terms, limits)
}

// Adding a limit on sales to maximum weights doesn't change trades that keep it anyway.
pub proof fn kept_sales_change_nothing(
  held: Portfolio,
  covariance: Covariance,
  terms: Terms,
  limits: Limits,
) {
  require limits.max_sales is not none and not limits.max_weights.is_empty()

  claim if choose(held, covariance, terms, Limits {
    ..limits,
    max_sales: none,
  }) returns by_weights {
    if choose(held, covariance, terms, limits) returns by_both {
      if keeps(by_weights, limits) { identical(by_both, by_weights) }
    }
  }
}

// Returns the balanced list, unless a search comes much closer. It can if the balanced weights
// leave too little risk for whole lots to divide, or are out of reach.
fn without_limits(held: Portfolio, covariance: Covariance, terms: Terms) -> Proposal {
  spec first = balancing.balanced_list(held, covariance, terms)

  claim result.is_for(held, covariance) and result.keeps_the_rules(covariance, terms)

  // The search marks the same hedges, and never leaves us further from the targets.
  claim is_instead_of(result, first)
  claim identical(result, first) or result.distance_after < first.distance_after

  // A list that ends within a point of the targets stands.
  claim if first.distance_after <= 0.01 { identical(result, first) }

  balanced = balancing.balanced_list(held, covariance, terms)
  (now, reached) = (balanced.distance_before, balanced.distance_after)
  if margins.is_near_targets(now, reached) { return balanced }

  found = searched(balanced, covariance, terms)
  closest = found.distance_after
  is_much_closer = closest < reached and not margins.is_near_enough(now, reached, closest)
  if is_much_closer { found } else { balanced }
}

// Without limits, leaving the hedges gives what locking them by hand, with blank targets, would.
pub proof fn hedges_are_as_if_locked(held: Portfolio, covariance: Covariance, terms: Terms) {
  claim if without_limits(held, covariance, terms) returns left {
    if without_limits(left.held, covariance, terms) returns by_hand {
      identical(
        Proposal { ..left, hedges: by_hand.hedges, has_exact_goals: by_hand.has_exact_goals },
        by_hand,
      )
    }
  }

  balancing.hedges_are_as_if_locked(held, covariance, terms)
}

// Returns the list for no limits if that will do, and otherwise what a search within them finds.
fn within(unlimited: Proposal, covariance: Covariance, terms: Terms, limits: Limits) -> Proposal {
  proved require is_sound(unlimited, covariance, terms)

  claim is_instead_of(result, unlimited) and is_sound(result, covariance, terms)
  claim keeps(result, limits)
  claim if keeps(unlimited, limits) and leaves_nothing_over(unlimited, covariance, limits) {
    identical(result, unlimited)
  }

  is_allowed = is_allowed_by(limits, unlimited)
  if is_allowed and is_sold_down(unlimited, covariance, terms, limits) { return unlimited }

  if limits.max_weights.is_empty() { return searched(unlimited, covariance, terms, limits) }

  sold_down = searched(unlimited, covariance, terms, limits, :sell_down)
  if sold_down.trades is not none { return sold_down }

  // Nothing can be sold down, so trades that keep the limits anyway may stand. Here only the gains
  // are compared, and it isn't enough to end within a point.
  found = searched(unlimited, covariance, terms, limits, :may_stay)
  stands = is_allowed and margins.gains_nearly_as_much(unlimited.gain(), found.gain())
  if stands { unlimited } else { found }
}

fn is_allowed_by(limits: Limits, proposed: Proposal) -> Bool {
  claim result == keeps(proposed, limits)

  if proposed.trades is some(list) { limits.allows(list) } else { true }
}

// Whatever ends over can't be traded, or has only an odd lot left, or is too small to sell.
fn is_sold_down(proposed: Proposal, covariance: Covariance, terms: Terms, limits: Limits) -> Bool {
  claim if leaves_nothing_over(proposed, covariance, limits) { result }

  after = proposed.after()
  limits.over(after).all(i => {
    (before, left) = (proposed.held.holdings[i], after.holdings[i])
    not room.is_tradable(after, covariance, i)
      or left.quantity < left.lot
      or not AllowedLots.of(before, terms).can_sell()
  })
}

// Looks for trades to propose in place of an earlier stage's, around the same hedges.
fn searched(
  earlier: Proposal,
  covariance: Covariance,
  terms: Terms,
  limits: Limits = Limits {},
  excess: Excess = :may_stay,
) -> Proposal {
  proved require is_sound(earlier, covariance, terms)

  claim is_instead_of(result, earlier) and is_sound(result, covariance, terms)
  claim keeps(result, limits)

  untraded = earlier.without_trades()
  setting = Setting { held: earlier.held, covariance, terms, limits, excess }
  lots = search.best_lots(setting, earlier.after().values(), earlier.distance_before)
    else return untraded
  untraded.with_trades(checked(lots, setting), covariance)
}

// Nothing is proved of the search, so its list is checked against every rule.
fn checked(lots: [Int], setting: Setting) -> TradeList {
  claim identical(result.before, setting.held) and result.fees == setting.terms.fees
  claim proposal.has_sound_sizes(result, setting.covariance, setting.terms)
  claim setting.limits.allows_purchases(result) and setting.limits.allows_sales(result)

  Setting { held, covariance, terms, limits, .. } = setting
  list = TradeList.of(held, terms.fees, lots) else panic("the search keeps to what can be traded")
  for i, holding in held.holdings {
    if lots[i] == 0 { continue }

    is_too_small = lots[i].abs() < AllowedLots.of(holding, terms).least
    if is_too_small or not room.is_tradable(held, covariance, i) {
      panic("the search makes no trade that's too small, or that has no risk to balance")
    }

    prove trades.is_large_enough(lots[i] * holding.lot, holding.price, terms)
  }

  if not limits.allows(list) { panic("the search keeps the limits") }

  list
}
