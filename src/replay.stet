// What becomes of a portfolio that's left alone through some periods.
import math
import ./history { Period }
import ./risk { Risk }
import ./sweep
import ./symmetric { Vector, lanes, sum_lanes }

// These are all fractions of the portfolio's value, and the risk is for one period. The worst fall
// is from a peak to a later low.
pub data Outcome { risk: Risk, gain: F64, worst_fall: F64 }

// `paid` is what the portfolio cost, with fees. Cash earns nothing, and nor does a holding until
// its history starts.
pub fn hold(values: [F64], cash: F64, paid: F64, periods: [Period]) -> Outcome {
  require periods.size >= 2

  // Dividing the weights by their total in each period keeps compounding from overflowing.
  var accounts = List.filled(values.size.ceil_div(lanes), Accounts {})
  var spare = cash
  var path = Growth {}
  for i, value in values { accounts[i / lanes].weights[i % lanes] = value }
  worth = math.sum(values) + cash
  if paid > 0.0 { path.grow(worth / paid) }

  var total = worth
  sweep.each_change(periods, List.filled(values.size, 0.0), changes => {
    divisor = if total > 0.0 { total } else { 1.0 }
    spare /= divisor
    total = add_period(edit accounts, changes, divisor) + spare
    if worth > 0.0 { path.grow(total) }
  })

  count = F64(periods.size)
  sums = List.filled_by(values.size, i => accounts[i / lanes].sums[i % lanes])
  mean = math.sum(sums) / count
  parts = List.filled_by(values.size, i => {
    (accounts[i / lanes].products[i % lanes] - sums[i] * mean) / (count - 1.0)
  })

  // Real returns aren't shrunk, so a hedge can leave nothing but rounding.
  Outcome {
    risk: risk.from_variances(parts) else Risk.zero(parts.size),
    gain: path.log_growth.expm1(),
    worst_fall: path.worst_fall,
  }
}

// For eight holdings: their latest gains, the sums of those, and of their products with the whole
// portfolio's.
data Accounts {
  weights: Vector = [0.0; lanes],
  gains: Vector = [0.0; lanes],
  sums: Vector = [0.0; lanes],
  products: Vector = [0.0; lanes],
}

// Divides the weights, grows them by a period's returns, and returns what they then add up to.
simd fn add_period(edit all: [Accounts], changes: [F64], divisor: F64) -> F64 {
  cells = changes[..all.size * lanes]
  var gained = [0.0; lanes], held = [0.0; lanes]
  for at, edit accounts in all {
    var weights = accounts.weights, gains = [0.0; lanes]
    for k in 0..lanes { weights[k] /= divisor }
    for k in 0..lanes { gains[k] = weights[k] * cells[at * lanes + k] }
    for k in 0..lanes { weights[k] += gains[k] }
    for k in 0..lanes {
      (gained[k], held[k]) = (gained[k] + gains[k], held[k] + weights[k])
    }

    (accounts.weights, accounts.gains) = (weights, gains)
  }

  total = sum_lanes(gained)
  for edit accounts in all {
    for k in 0..lanes { accounts.sums[k] += accounts.gains[k] }
    for k in 0..lanes { accounts.products[k] += accounts.gains[k] * total }
  }

  sum_lanes(held)
}

type Growth { log_growth: F64 = 0.0, of_peak: F64 = 1.0, worst_fall: F64 = 0.0 }

fn Growth.grow(edit self, factor: F64) {
  @log_growth += factor.ln()
  @of_peak = min(@of_peak * factor, 1.0)
  @worst_fall = max(@worst_fall, 1.0 - @of_peak)
}
