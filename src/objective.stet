// The convex function that the solver minimizes at one level (see solver.stet).
import math

const part_tolerance = 1e-10

// The exposures, and each one's covariance with the whole portfolio, for each unit of exposure.
pub data Point { exposures: List<F64>, marginals: List<F64> }

// Returns the exposure that gives a holding its exact part, if the others stand still.
pub inline fn exact_exposure(part: F64, others: F64) -> F64 {
  // The positive root of y² + others × y = part, in the form that doesn't cancel.
  root = (others * others + 4.0 * part).sqrt()
  if others > 0.0 { 2.0 * part / (root + others) } else { (root - others) / 2.0 }
}

// What these exposures add to the portfolio's variance, which is negative if they're a hedge.
pub fn Point.variance(self) -> F64 { math.dot(@exposures, @marginals) }

pub fn Point.is_balanced(self, parts: [F64]) -> Bool {
  // A marginal is a sum whose terms may cancel, so it can't be known more closely than this.
  rounding = 1e-14 * math.sum(@exposures)
  for i, part in parts {
    error = (@exposures[i] * @marginals[i] - part).abs()
    if not (error <= part_tolerance * part + rounding * @exposures[i]) { return false }
  }

  true
}

// The function's slopes, negated, and what its logarithms add to the Hessian's diagonal.
pub simd fn Point.downhill_and_curvature(self, parts: [F64]) -> (List<F64>, List<F64>) {
  (exposures, marginals) = (@exposures[..parts.size], @marginals[..parts.size])
  var downhill = List.filled(parts.size, 0.0), curvature = List.filled(parts.size, 0.0)
  for i in 0..parts.size {
    downhill[i] = parts[i] / exposures[i] - marginals[i]
    curvature[i] = parts[i] / (exposures[i] * exposures[i])
  }

  (downhill, curvature)
}

// Returns a fraction of `step` that keeps the exposures positive and lowers the function. `image`
// is the correlations times the step.
pub fn Point.step_length(self, parts: [F64], step: [F64], image: [F64]) -> F64 {
  var length = 1.0
  for i, change in step {
    if change < 0.0 { length = min(length, -0.99 * @exposures[i] / change) }
  }

  slope = math.dot(@marginals, step)
  bend = math.dot(image, step)
  while length > 1e-12 {
    var rise = length * (slope + 0.5 * length * bend)
    for i, part in parts { rise -= part * (length * step[i] / @exposures[i]).log1p() }
    if rise <= 0.0 { return length }
    length /= 2.0
  }

  0.0
}
