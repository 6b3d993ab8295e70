// Where a search's descents start. A start is a change in value for each tradable holding.
import random
import ./goals
import ./room { Range, Setting }

// A descent can end in a dip that isn't the deepest, most of all among a few holdings that hedge
// each other. So it's repeated from scattered starts, and from more of them if they're quick.
const max_scattered = 400
const max_scattered_holdings = 6000  // Over all the starts.

// A holding is calm if its volatility is below this part of the tradable holdings' average.
const max_calm_part = 0.05

// Returns the changes that lead to the values in `first`, then none at all, then the scattered
// ones.
pub fn all(setting: Setting, ranges: [Range], first: [F64]) -> List<List<F64>> {
  today = ranges.map(range => F64(range.holding.value()))
  budget = today.sum() + F64(setting.held.cash)
  var starts: List<List<F64>> = [
    List.filled_by(ranges.size, i => first[ranges[i].at] - today[i]),
    List.filled(ranges.size, 0.0),
  ]

  // The seed is fixed, so the same files always get the same trades.
  var rng = random.new(1)
  for _ in 0..min(max_scattered, max_scattered_holdings / ranges.size) {
    // The mixes range from even to lopsided, and some favor the calm holdings.
    (spread, calm) = (3.0 * rng.float(), 2.0 * rng.float())
    weights = ranges.map(range => {
      (spread * rng.normal()).exp() / setting.covariance.volatilities[range.at].pow(calm)
    })

    scale = budget / weights.sum()
    reach = min(2.0 * rng.float(), 1.0)
    starts.push(List.filled_by(ranges.size, i => reach * (scale * weights[i] - today[i])))
  }

  starts
}

// If there are calm holdings, returns the changes that leave them alone and balance the others.
// Descents from elsewhere can miss that mix, since a deposit is an easier way to lower the risk.
pub fn without_calm(setting: Setting, ranges: [Range]) -> List<F64>? {
  volatilities = setting.covariance.volatilities
  least = max_calm_part * ranges.map(range => volatilities[range.at]).sum() / F64(ranges.size)
  calm = ranges.map(range => Int(range.at)).filter(i => volatilities[i] < least)
  if calm.is_empty() { return none }

  balanced = goals.find(setting.held.with_locked(calm), setting.covariance).values
  ranges.map(range => balanced[range.at].map(value => value - F64(range.holding.value())) else 0.0)
}
