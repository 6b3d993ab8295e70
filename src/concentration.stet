// Finds out whether many holdings are really a few bets.
import math
import ./covariance { Covariance }
import ./risk { Risk }

pub const min_correlation = 0.5

// Returns how many unrelated holdings of equal risk would diversify as well as these do, or none if
// there's no risk. It's the square of Choueifaty's diversification ratio.
pub fn independent_bets(covariance: Covariance, values: [F64], measured: Risk) -> F64? {
  if measured.total == 0.0 { return none }

  (math.dot(covariance.volatilities, values) / measured.total).powi(2)
}

// A holding, and those that move with it. The size, the value and the risk include the leader.
pub data Bet { leader: Size, size: Size = 0, value: F64 = 0.0, risk: F64 = 0.0 }

// Puts each risky holding in one bet, and returns the bets, with the riskiest first. The largest
// contributor that isn't in a bet yet leads the next one.
pub fn bets(covariance: Covariance, values: [F64], measured: Risk) -> List<Bet> {
  var left = measured.largest_first().filter(i => values[i] * covariance.volatilities[i] > 0.0)
  var found = List<Bet>()
  while left.first() is some(leader) {
    var bet = Bet { leader }, others = List<Int>()
    for i in left {
      if covariance.correlations.at(leader, i) >= min_correlation {
        bet.size += 1
        bet.value += values[i]
        bet.risk += measured.contributions[i]
      } else {
        others.push(i)
      }
    }

    found.push(bet)
    left = others
  }

  found.sorted_by(bet => -bet.risk)
}
