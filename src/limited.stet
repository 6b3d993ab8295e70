// Chooses the trades to propose within the office's limits.
import ./covariance { Covariance }
import ./limits { Limits }
import ./portfolio { Portfolio }
import ./proposal { Proposal }
import ./rounding { Terms }

pub fn choose(held: Portfolio, covariance: Covariance, terms: Terms, limits: Limits) -> Proposal {
  claim result.is_for(held, covariance)
  claim if result.trades is some(list) {
    limits.allows_purchases(list) and limits.allows_sales(list)
  }

  unlimited = proposal.choose(held, covariance, terms)
  if limits.is_empty() { return unlimited }

  if unlimited.trades is some(list) and not limits.allows(list) {
    return Proposal { ..unlimited, trades: none, risk_after: unlimited.risk_before }
  }

  unlimited
}
