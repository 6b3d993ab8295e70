// Finds out whether many holdings are really a few bets.
import math
import ./covariance { Covariance }
import ./risk { Risk }

pub const min_correlation = 0.5

// Returns how many unrelated holdings of equal risk would diversify as well as these do, or none if
// there's no risk. It's the square of Choueifaty's diversification ratio.
pub fn independent_bets(covariance: Covariance, values: [F64], measured: Risk) -> F64? {
  if measured.total == 0.0 { return none }

  (math.dot(covariance.volatilities, values) / measured.total).powi(2)
}

// A holding, and those that move with it. The size, the value and the risk include the leader.
pub data Bet { leader: Size, size: Size = 0, value: F64 = 0.0, risk: F64 = 0.0 }

// Puts each risky holding in one bet, and returns the bets, with the riskiest first. The largest
// contributor that isn't in a bet yet leads the next one.
pub fn bets(covariance: Covariance, values: [F64], measured: Risk) -> List<Bet> {
  ranked = measured.largest_first().filter(i => values[i] * covariance.volatilities[i] > 0.0)
  var ranks = List.filled(values.size, 0)
  for rank, i in ranked { ranks[i] = rank }

  var left = covariance.correlations.links(min_correlation, ranked), found = List<Bet>()
  var members = List<Size>()
  for leader in ranked {
    if not left.take_linked(leader, edit members) { continue }

    members.sort_by(i => ranks[i])
    var bet = Bet { leader, size: members.size }
    for i in members {
      bet.value += values[i]
      bet.risk += measured.contributions[i]
    }

    found.push(bet)
  }

  found.sorted_by(bet => -bet.risk)
}
