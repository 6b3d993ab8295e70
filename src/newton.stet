// Newton's method on every holding at once. It's sure, but factors the whole matrix at each step.
import math
import ./cholesky
import ./matrix { Matrix }
import ./objective { Point }

const max_steps = 200

// Moves the point to the minimum for these parts. Returns false if it couldn't get there.
pub fn minimize(correlations: Matrix, fixed: [F64], parts: [F64], edit point: Point) -> Bool {
  for _ in 0..max_steps {
    sweep(correlations, fixed, parts, edit point.exposures)
    measure(correlations, fixed, edit point)
    if point.is_balanced(parts) { return true }

    (downhill, curvature) = point.downhill_and_curvature(parts)
    hessian = cholesky.factor(correlations, curvature) else panic("shrinkage keeps it definite")
    step = hessian.solve(downhill)
    length = point.step_length(parts, step, correlations.times(step))
    for i, change in step { point.exposures[i] += length * change }
  }

  false
}

// Works out the marginals from the exposures.
pub fn measure(correlations: Matrix, fixed: [F64], edit point: Point) {
  point.marginals = correlations.times(point.exposures)
  for i, pull in fixed { point.marginals[i] += pull }
}

// Gives each holding in turn its exact part, as if the others stood still. That's cheap, and it
// keeps holdings with tiny shares from cutting every Newton step short.
fn sweep(correlations: Matrix, fixed: [F64], parts: [F64], edit exposures: [F64]) {
  for i, part in parts {
    exposures[i] = 0.0
    others = math.dot(correlations.row(i), exposures) + fixed[i]
    exposures[i] = objective.exact_exposure(part, others)
  }
}
