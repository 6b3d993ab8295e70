// What becomes of a portfolio that's left alone through some periods.
import math
import ./history { Period }
import ./risk { Risk }

// These are all fractions of the portfolio's value, and the risk is for one period. The worst fall
// is from a peak to a later low.
pub data Outcome { risk: Risk, gain: F64, worst_fall: F64 }

// `paid` is what the portfolio cost, with fees. Cash earns nothing, and nor does a holding until
// its history starts.
pub fn hold(values: [F64], cash: F64, paid: F64, periods: [Period]) -> Outcome {
  require periods.size >= 2

  // Rescaling the weights in each period keeps compounding from overflowing.
  var weights = values + [cash], path = Growth {}
  worth = rescale(edit weights)
  if paid > 0.0 { path.grow(worth / paid) }

  zeros = List.filled(values.size, 0.0)
  var sums = copy zeros, products = copy zeros, gains = copy zeros
  for period in periods {
    period.returns.subtract(0, zeros, edit gains)
    add_gains(edit gains, edit weights[..values.size], edit sums, edit products)
    if worth > 0.0 { path.grow(rescale(edit weights)) }
  }

  count = F64(periods.size)
  mean = math.sum(sums) / count
  parts = List.filled_by(values.size, i => (products[i] - sums[i] * mean) / (count - 1.0))
  Outcome {
    risk: risk.from_variances(parts),
    gain: path.log_growth.expm1(),
    worst_fall: path.worst_fall,
  }
}

// Turns a period's returns into gains, and adds them to the weights and to the running sums.
simd fn add_gains(edit gains: [F64], edit weights: [F64], edit sums: [F64], edit products: [F64]) {
  require weights.size == gains.size, sums.size == gains.size, products.size == gains.size

  for i in 0..gains.size { gains[i] *= weights[i] }
  total = math.sum(gains)
  for i in 0..gains.size {
    sums[i] += gains[i]
    products[i] += gains[i] * total
    weights[i] += gains[i]
  }
}

// Scales the weights to add up to 1, unless they're all 0, and returns what they added up to.
simd fn rescale(edit weights: [F64]) -> F64 {
  total = math.sum(weights)
  if total > 0.0 {
    for edit weight in weights { weight /= total }
  }

  total
}

type Growth { log_growth: F64 = 0.0, of_peak: F64 = 1.0, worst_fall: F64 = 0.0 }

fn Growth.grow(edit self, factor: F64) {
  @log_growth += factor.ln()
  @of_peak = min(@of_peak * factor, 1.0)
  @worst_fall = max(@worst_fall, 1.0 - @of_peak)
}
