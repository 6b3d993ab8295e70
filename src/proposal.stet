// A list of trades to propose, or none, and the risks before and after it.
import ./covariance { Covariance }
import ./margins
import ./portfolio { Portfolio }
import ./risk { Risk, Targets }
import ./trades { Terms, TradeList }

// With no trades, the risk and the distance after are those before.
pub data Proposal {
  hedges: List<Int> = [],  // Those that are left as they are.
  held: Portfolio,         // What we hold, with those locked and their targets blank.
  trades: TradeList?,
  has_exact_goals: Bool,
  risk_before: Risk,
  risk_after: Risk,
  distance_before: F64,  // From the targets, as `Targets.distance` measures it.
  distance_after: F64,
}

pub fn Proposal.untraded(
  take held: Portfolio,
  covariance: Covariance,
  has_exact_goals: Bool,
) -> Proposal {
  measured = risk.measure(covariance, held.values())
  distance = Targets.of(held.holdings, covariance).distance(measured)
  Proposal {
    held,
    trades: none,
    has_exact_goals,
    risk_before: measured,
    risk_after: measured,
    distance_before: distance,
    distance_after: distance,
  }
}

pub fn Proposal.without_trades(self) -> Proposal {
  Proposal { ..self, trades: none, risk_after: @risk_before, distance_after: @distance_before }
}

// Proposes these trades, if they come clearly closer.
pub fn Proposal.with_trades(take self, take list: TradeList, covariance: Covariance) -> Proposal {
  after = list.after()
  risk_after = risk.measure(covariance, after.values())
  distance_after = Targets.of(after.holdings, covariance).distance(risk_after)
  if not margins.is_clearly_closer(distance_after, @distance_before) { return self }

  Proposal { ..self, trades: list, risk_after, distance_after }
}

// Returns how much closer the trades come. That's infinite if there's no risk to share today.
pub fn Proposal.gain(self) -> F64 {
  if @trades is none { 0.0 } else { @distance_before - @distance_after }
}

// Returns what we'd hold in the end, with or without trades.
pub fn Proposal.after(self) -> Portfolio {
  if @trades is some(list) { list.after() } else { @held }
}

// The trades are from these holdings, and the risks and distances are theirs before and after.
pub spec fn Proposal.is_for(self, held: Portfolio, covariance: Covariance) -> Bool {
  @held.is_with_locked(held, @hedges) and @has_its_risks(covariance)
}

pub spec fn Proposal.has_its_risks(self, covariance: Covariance) -> Bool {
  @risk_before.is_of(@held, covariance)
    and identical(@distance_before, imbalance(@held, covariance))
    and match @trades {
      some(list) => identical(list.before, @held)
        and @risk_after.is_of(list.after(), covariance)
        and identical(@distance_after, imbalance(list.after(), covariance))
      none => identical(@risk_after, @risk_before) and identical(@distance_after, @distance_before)
    }
}

// Returns how far a portfolio is from its targets.
spec fn imbalance(held: Portfolio, covariance: Covariance) -> F64 {
  Targets.of(held.holdings, covariance).distance(risk.measure(covariance, held.values()))
}

// The trades are from what we hold, and come closer by at least 0.01 points.
spec fn improves(list: TradeList, held: Portfolio, covariance: Covariance) -> Bool {
  (before, after) = (imbalance(held, covariance), imbalance(list.after(), covariance))
  identical(list.before, held) and after < before and before - after >= 0.0001
}

pub spec fn Proposal.keeps_the_rules(self, covariance: Covariance, terms: Terms) -> Bool {
  list = @trades else return true
  improves(list, @held, covariance)
    and list.fees == terms.fees
    // Neither selling everything nor holding only hedges passes for a balance.
    and Targets.of(list.after().holdings, covariance).shared_risk(@risk_after) > 0.0
    and has_sound_sizes(list, covariance, terms)
}

// No trade is too small, or is in a holding that has no risk to balance.
pub spec fn has_sound_sizes(list: TradeList, covariance: Covariance, terms: Terms) -> Bool {
  every i, trade in list.trades {
    trades.is_large_enough(trade.quantity, list.before.holdings[i].price, terms)
      and (trade.quantity == 0 or covariance.has_risk(i))
  }
}
