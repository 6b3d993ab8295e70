// Finds the exposures that divide risk in the wanted shares.
//
// An exposure is a holding's value times its volatility. Holding i adds y[i] × (R y + fixed)[i] to
// the variance, where R has the correlations and `fixed` is the pull of what can't be traded. For
// any level, those parts equal level × shares[i] at the one minimum of the convex function
//
//     ½ yᵀ R y + fixedᵀ y − level × Σ shares[i] ln y[i]
//
// Newton's method finds that minimum, and a search around it finds the level that uses the budget.
import math
import ./cholesky
import ./matrix { Matrix }

const max_newton_steps = 200
const max_levels = 60
const part_tolerance = 1e-10
const share_tolerance = 1e-7

// Where the level has fallen this far, the money is all going to hedge what's fixed.
const min_level_ratio = 1e-10

pub data Problem {
  correlations: Matrix,
  volatilities: List<F64>,  // These, the shares and the budget are all above 0.
  shares: List<F64>,
  fixed: List<F64>,  // Σ correlation × exposure, over what can't be traded
  budget: F64,
}

// The values are positive, and add up to the budget. If they aren't exact, they're the closest
// that the search came. That happens when all the budget is too little to outweigh a hedge.
pub data Solution { values: List<F64>, is_exact: Bool }

pub fn solve(problem: Problem) -> Solution {
  // This guess is right for holdings that are unrelated.
  var exposures = problem.shares.map(share => share.sqrt())
  scale(edit exposures, problem.budget / problem.cost(exposures))
  first_level = problem.typical_level(exposures)

  var search = LevelSearch { log_level: first_level.ln() }, is_exact = false
  for _ in 0..max_levels {
    level = search.log_level.exp()
    converged = problem.minimize(level, edit exposures)
    excess = problem.cost(exposures) / problem.budget

    // Beside a hedge, even a tiny rescaling moves the shares, so they're judged after it.
    scale(edit exposures, 1.0 / excess)
    is_exact = problem.has_wanted_shares(exposures)
    is_hopeless = excess > 1.0 and level < first_level * min_level_ratio
    if is_exact or is_hopeless or not converged { break }
    if not search.advance(excess.ln()) { break }
  }

  values = List.filled_by(exposures.size, i => exposures[i] / problem.volatilities[i])
  Solution { values, is_exact }
}

fn scale(edit vector: [F64], factor: F64) {
  for edit item in vector { item *= factor }
}

fn Problem.cost(self, exposures: [F64]) -> F64 {
  var cost = 0.0
  for i, exposure in exposures { cost += exposure / @volatilities[i] }
  cost
}

// Returns each holding's covariance with the whole portfolio, for each unit of exposure.
fn Problem.marginals(self, exposures: [F64]) -> List<F64> {
  var marginals = @correlations.times(exposures)
  for i, pull in @fixed { marginals[i] += pull }
  marginals
}

fn Problem.has_wanted_shares(self, exposures: [F64]) -> Bool {
  marginals = @marginals(exposures)
  (variance, wanted) = (math.dot(exposures, marginals), math.sum(@shares))
  for i, share in @shares {
    gap = exposures[i] * marginals[i] / variance - share / wanted
    if not (gap.abs() <= share_tolerance) { return false }
  }

  true
}

fn Problem.typical_level(self, exposures: [F64]) -> F64 {
  marginals = @marginals(exposures)
  max(math.dot(exposures, marginals), math.dot(exposures, exposures)) / math.sum(@shares)
}

// The secant method, on the logarithms of the level and of the cost.
type LevelSearch {
  log_level: F64,
  previous: (F64, F64)? = none,
  too_low: F64 = -F64.infinity(),
  too_high: F64 = F64.infinity(),
}

// Chooses the next level, given the log of how far the cost at this one was over the budget.
// Returns false if the search has gone as far as floats allow.
fn LevelSearch.advance(edit self, excess: F64) -> Bool {
  if excess > 0.0 { @too_high = @log_level } else { @too_low = @log_level }

  // With nothing fixed, the cost grows exactly as the square root of the level.
  var slope = 0.5
  if @previous is some((log_level, earlier)) {
    slope = (excess - earlier) / (@log_level - log_level)
  }

  @previous = (@log_level, excess)

  // A flat stretch would send the next guess too far to start from this one's exposures.
  guess = @log_level - (excess / max(slope, 1e-9)).clamp(-4.0, 4.0)
  @log_level = if @too_low < guess < @too_high { guess } else { (@too_low + @too_high) / 2.0 }
  @too_low < @log_level < @too_high
}

// Moves the exposures to the minimum for this level. Returns false if it couldn't get there.
fn Problem.minimize(self, level: F64, edit exposures: [F64]) -> Bool {
  parts = @shares.map(share => share * level)
  for _ in 0..max_newton_steps {
    @sweep(parts, edit exposures)
    marginals = @marginals(exposures)
    if is_balanced(parts, exposures, marginals) { return true }

    curvature = List.filled_by(parts.size, i => parts[i] / (exposures[i] * exposures[i]))
    hessian = cholesky.factor(@correlations, curvature) else panic("shrinkage keeps it definite")
    step = hessian.solve(List.filled_by(parts.size, i => parts[i] / exposures[i] - marginals[i]))
    length = @step_length(parts, exposures, marginals, step)
    for i, change in step { exposures[i] += length * change }
  }

  false
}

// Gives each holding in turn its exact part, as if the others stood still. That's cheap, and it
// keeps holdings with tiny shares from cutting every Newton step short.
fn Problem.sweep(self, parts: [F64], edit exposures: [F64]) {
  for i, part in parts {
    exposures[i] = 0.0
    others = math.dot(@correlations.row(i), exposures) + @fixed[i]

    // The positive root of y² + others × y = part, in the form that doesn't cancel.
    root = (others * others + 4.0 * part).sqrt()
    exposures[i] = if others > 0.0 { 2.0 * part / (root + others) } else { (root - others) / 2.0 }
  }
}

fn is_balanced(parts: [F64], exposures: [F64], marginals: [F64]) -> Bool {
  // A marginal is a sum whose terms may cancel, so it can't be known more closely than this.
  rounding = 1e-14 * math.sum(exposures)
  for i, part in parts {
    error = (exposures[i] * marginals[i] - part).abs()
    if not (error <= part_tolerance * part + rounding * exposures[i]) { return false }
  }

  true
}

// Returns a fraction of `step` that keeps the exposures positive and lowers the function.
fn Problem.step_length(self, parts: [F64], exposures: [F64], marginals: [F64], step: [F64]) -> F64 {
  var length = 1.0
  for i, change in step {
    if change < 0.0 { length = min(length, -0.99 * exposures[i] / change) }
  }

  slope = math.dot(marginals, step)
  bend = math.dot(@correlations.times(step), step)
  while length > 1e-12 {
    var rise = length * (slope + 0.5 * length * bend)
    for i, part in parts { rise -= part * (length * step[i] / exposures[i]).log1p() }
    if rise <= 0.0 { return length }
    length /= 2.0
  }

  0.0
}
