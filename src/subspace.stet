// Newton's method within a few directions, which are added as they're needed.
//
// A market has few strong factors, so a few dozen directions hold the minimum as closely as floats
// can tell. Each costs one product with the correlations, and the Hessian that's factored has only
// a row for each. They're kept from one level to the next.
import math
import ./cholesky
import ./matrix { Matrix }
import ./objective { Point }

// A step that changes no exposure by more than this fraction is sure to lower the function.
const safe_change = 0.25

// After a step that changes an exposure by more than this, another is tried before a new direction.
const large_change = 0.1
const max_steps_between_directions = 8

// `image` is the correlations times the vector, and `bends` has its dot products with the vectors
// of the directions so far.
data Direction { vector: List<F64>, image: List<F64>, bends: List<F64> }

pub type Subspace { max_directions: Size, directions: List<Direction> = [] }

// Starts with one direction, given its image.
pub fn Subspace.new(
  max_directions: Size,
  take vector: List<F64>,
  take image: List<F64>,
) -> Subspace {
  var space = Subspace { max_directions }
  space.add(vector, image)
  space
}

fn Subspace.add(edit self, take vector: List<F64>, take image: List<F64>) {
  var bends = @directions.map(direction => dot(direction.vector, image))
  bends.push(dot(vector, image))
  @directions.push(Direction { vector, image, bends })
}

// Moves the point to the minimum for these parts. Returns false if it couldn't get there.
pub fn Subspace.minimize(
  edit self,
  parts: [F64],
  edit point: Point,
  times: fn([F64]) -> List<F64>,
) -> Bool {
  loop {
    for _ in 0..max_steps_between_directions {
      change = @step(parts, edit point) else return false
      if change <= large_change { break }
    }

    if point.is_balanced(parts) { return true }
    if @directions.size >= @max_directions { return false }

    vector = toward_own_parts(parts, point)
    image = times(vector)
    @add(vector, image)
  }
}

// Returns how each exposure would have to change to have its part, if the others stood still.
simd fn toward_own_parts(parts: [F64], point: Point) -> List<F64> {
  (exposures, marginals) = (point.exposures[..parts.size], point.marginals[..parts.size])
  var changes = List.filled(parts.size, 0.0)
  for i in 0..parts.size {
    changes[i] = objective.exact_exposure(parts[i], marginals[i] - exposures[i]) - exposures[i]
  }

  changes
}

// Takes one step, and returns the largest fraction by which it wanted to change an exposure.
// Returns none if the directions are too alike to tell apart.
fn Subspace.step(self, parts: [F64], edit point: Point) -> F64? {
  (downhill, curvature) = point.downhill_and_curvature(parts)
  rows = @hessian_rows(curvature)
  hessian = Matrix.filled_by(rows.size, (a, b) => rows[max(a, b)][min(a, b)])
  factored = try cholesky.factor(hessian, List.filled(rows.size, 0.0))
  amounts = factored.solve(@directions.map(direction => dot(direction.vector, downhill)))

  var step = List.filled(parts.size, 0.0), image = List.filled(parts.size, 0.0)
  for at, direction in @directions {
    add_scaled(edit step, direction.vector, amounts[at])
    add_scaled(edit image, direction.image, amounts[at])
  }

  change = largest_ratio(step, point.exposures)
  if not change.is_finite() { return none }

  length = if change <= safe_change { 1.0 } else { point.step_length(parts, step, image) }
  add_scaled(edit point.exposures, step, length)
  add_scaled(edit point.marginals, image, length)
  change
}

// Returns the lower half of the Hessian, within the directions.
simd fn Subspace.hessian_rows(self, curvature: [F64]) -> List<List<F64>> {
  var rows = List<List<F64>>(), curved = List.filled(curvature.size, 0.0)
  for direction in @directions {
    vector = direction.vector[..curvature.size]
    for i in 0..curvature.size { curved[i] = curvature[i] * vector[i] }

    var row = copy direction.bends
    for at, edit cell in row { cell += dot(@directions[at].vector, curved) }
    rows.push(row)
  }

  rows
}

fn dot(a: [F64], b: [F64]) -> F64 { math.dot(a, b) }

simd fn add_scaled(edit sums: [F64], values: [F64], factor: F64) {
  require sums.size == values.size

  for at, value in values { sums[at] = factor.mul_add(value, sums[at]) }
}

simd fn largest_ratio(step: [F64], exposures: [F64]) -> F64 {
  require exposures.size == step.size

  var largest = 0.0
  for i, change in step { largest = max(largest, change.abs() / exposures[i]) }
  largest
}
