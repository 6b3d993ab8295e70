// Finds the exposures that divide risk in the wanted shares.
//
// An exposure is a holding's value times its volatility. Holding i adds y[i] × (R y + fixed)[i] to
// the variance, where R has the correlations and `fixed` is the pull of what can't be traded. For
// any level, those parts equal level × shares[i] at the one minimum of the convex function
//
//     ½ yᵀ R y + fixedᵀ y − level × Σ shares[i] ln y[i]
//
// Newton's method finds that minimum, and a search around it finds the level that uses the budget.
// subspace.stet has the quick way to the minimum, and newton.stet the sure one.
import math
import ./correlations { Correlations }
import ./matrix { Matrix }
import ./newton
import ./objective { Point }
import ./subspace { Among, Subspace }

const max_levels = 60
const share_tolerance = 1e-7

// Where the level has fallen this far, the money is all going to hedge what's fixed.
const min_level_ratio = 1e-10

// Up to this many holdings, factoring the whole matrix takes no time to speak of.
const small_size = 64

pub data Problem {
  correlations: read Correlations,
  holdings: List<Size>,     // Those that are solved for. The other lists have an item for each.
  volatilities: List<F64>,  // These, the shares and the budget are all above 0.
  shares: List<F64>,
  fixed: List<F64>,  // Σ correlation × exposure, over what can't be traded
  budget: F64,
}

// The values are positive, and add up to the budget. If they aren't exact, they're the closest
// that the search came. That happens when all the budget is too little to outweigh a hedge.
pub data Solution { values: List<F64>, is_exact: Bool }

pub fn solve(problem: Problem) -> Solution {
  // With more directions than this, a subspace is no quicker than the whole matrix.
  size = problem.holdings.size
  solve_within(problem, if size <= small_size { 0 } else { size / 2 })
}

// Goes over to the whole matrix if one level needs more new directions than this.
fn solve_within(problem: Problem, directions: Size) -> Solution {
  // This guess is right for holdings that are unrelated.
  var exposures = problem.shares.map(share => share.sqrt())
  factor = problem.budget / problem.cost(exposures)
  for edit exposure in exposures { exposure *= factor }

  image = problem.among().times(exposures)
  var point = Point {
    exposures,
    marginals: List.filled_by(image.size, i => image[i] + problem.fixed[i]),
  }

  var method = Method.within(Subspace.new(directions, exposures, image))
  if directions == 0 { method = :whole(problem.matrix()) }

  first_level = problem.typical_level(point)
  var search = LevelSearch { log_level: first_level.ln() }, is_exact = false
  for _ in 0..max_levels {
    level = search.log_level.exp()
    converged = method.minimize(problem, level, edit point)
    excess = problem.cost(point.exposures) / problem.budget

    // Beside a hedge, even a tiny rescaling moves the shares, so they're judged after it.
    method.scale(problem, 1.0 / excess, edit point)
    is_exact = problem.has_wanted_shares(point)

    // A small problem is quick to follow all the way down.
    is_stuck = problem.holdings.size > small_size
      and point.variance() < 0.0
      and search.has_stalled(excess.ln())
    is_hopeless = excess > 1.0 and (is_stuck or level < first_level * min_level_ratio)
    if is_exact or is_hopeless or not converged { break }
    if not search.advance(excess.ln()) { break }
  }

  values = List.filled_by(image.size, i => point.exposures[i] / problem.volatilities[i])
  Solution { values, is_exact }
}

type Method = within(Subspace) | whole(Matrix)

// Moves the point to the minimum for this level. Returns false if it couldn't get there.
fn Method.minimize(edit self, problem: Problem, level: F64, edit point: Point) -> Bool {
  parts = problem.shares.map(share => share * level)
  if edit self is :within(space) {
    if space.minimize(problem.among(), problem.fixed, parts, edit point) { return true }
  }

  if self is :within(_) { self = :whole(problem.matrix()) }
  :whole(matrix) = self else never
  newton.minimize(matrix, problem.fixed, parts, edit point)
}

fn Method.scale(self, problem: Problem, factor: F64, edit point: Point) {
  for edit exposure in point.exposures { exposure *= factor }
  match self {
    :within(_) => for i, pull in problem.fixed {
      point.marginals[i] = (point.marginals[i] - pull) * factor + pull
    }
    :whole(matrix) => newton.measure(matrix, problem.fixed, edit point)
  }
}

fn Problem.among(self) -> Among { Among { correlations: @correlations, holdings: @holdings } }

fn Problem.matrix(self) -> Matrix {
  Matrix.filled_by(@holdings.size, (a, b) => @among().at(a, b))
}

fn Problem.cost(self, exposures: [F64]) -> F64 {
  var cost = 0.0
  for i, exposure in exposures { cost += exposure / @volatilities[i] }
  cost
}

fn Problem.has_wanted_shares(self, point: Point) -> Bool {
  (variance, wanted) = (point.variance(), math.sum(@shares))

  // Hedges that only lower the risk carry no share of it, whatever their proportions.
  if variance <= 0.0 { return false }

  for i, share in @shares {
    gap = point.exposures[i] * point.marginals[i] / variance - share / wanted
    if not (gap.abs() <= share_tolerance) { return false }
  }

  true
}

fn Problem.typical_level(self, point: Point) -> F64 {
  exposures = point.exposures
  max(point.variance(), math.dot(exposures, exposures)) / math.sum(@shares)
}

// The secant method, on the logarithms of the level and of the cost.
type LevelSearch {
  log_level: F64,
  previous: (F64, F64)? = none,
  too_low: F64 = -F64.infinity(),
  too_high: F64 = F64.infinity(),
}

// Whatever part of the cost can still go shrinks at least as the root of the level. So after a step
// down of 2 or more, there's less of it left than that step took.
fn LevelSearch.has_stalled(self, excess: F64) -> Bool {
  (log_level, earlier) = @previous else return false
  log_level - @log_level >= 2.0 and 0.0 <= earlier - excess < excess
}

// Chooses the next level, given the log of how far the cost at this one was over the budget.
// Returns false if the search has gone as far as floats allow.
fn LevelSearch.advance(edit self, excess: F64) -> Bool {
  if excess > 0.0 { @too_high = @log_level } else { @too_low = @log_level }

  // With nothing fixed, the cost grows exactly as the square root of the level.
  var slope = 0.5
  if @previous is some((log_level, earlier)) {
    slope = (excess - earlier) / (@log_level - log_level)
  }

  @previous = (@log_level, excess)

  // A flat stretch would send the next guess too far to start from this one's exposures.
  guess = @log_level - (excess / max(slope, 1e-9)).clamp(-4.0, 4.0)
  @log_level = if @too_low < guess < @too_high { guess } else { (@too_low + @too_high) / 2.0 }
  @too_low < @log_level < @too_high
}
