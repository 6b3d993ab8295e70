// Newton's method within a few directions, which are added as they're needed.
//
// A market has few strong factors, so a few dozen directions hold the minimum as closely as floats
// can tell. Each costs one product with the correlations, and the Hessian that's factored has only
// a row for each. They're kept from one level to the next, until there are too many.
import math
import ./cholesky { Factor }
import ./correlations { Correlations }
import ./matrix { Matrix }
import ./objective { Point }

// A step that changes no exposure by more than this fraction is sure to lower the function.
const safe_change = 0.25

// After a step that changes an exposure by more than this, another is tried before a new direction.
const large_change = 0.1
const max_steps_between_directions = 8

// A step's work grows as the square of the directions, so at this many it's quicker to start over.
// Beside a strong hedge, most of them were only of use at earlier levels.
const max_kept = 32

// The Hessian is only worked out again once a curvature has moved by this fraction.
const max_drift = 0.002

// One holding in this many counts as loose, once there are enough directions to tell which.
const holdings_per_loose = 25
const directions_before_loose = 5

// The correlations among the holdings that are solved for.
pub data Among { correlations: read Correlations, holdings: [Size] }

pub fn Among.at(self, a: Size, b: Size) -> F64 { @correlations.at(@holdings[a], @holdings[b]) }

pub fn Among.times(self, vector: [F64]) -> List<F64> {
  @correlations.times_among(@holdings, vector)
}

// `image` is the correlations times the vector, and `bends` has its dot products with the vectors
// of the directions so far.
data Direction { vector: List<F64>, image: List<F64>, bends: List<F64> }

// The holdings with the least curvature, which have little to do with the market. They move each
// other the most, so their steps are found together, from their own part of the Hessian.
data Loose { positions: List<Int>, hessian: Factor }

pub type Subspace {
  max_directions: Size,  // How many may be added on the way to one minimum.
  directions: List<Direction> = [],
  curvature: List<F64> = [],
  hessian_rows: List<List<F64>> = [],  // The lower half, within the directions, at that curvature.
  loose: Loose? = none,
}

// Starts with one direction, given its image.
pub fn Subspace.new(
  max_directions: Size,
  take vector: List<F64>,
  take image: List<F64>,
) -> Subspace {
  var space = Subspace { max_directions }
  space.add(vector, image)
  space
}

fn Subspace.add(edit self, take vector: List<F64>, take image: List<F64>) {
  var bends = @directions.map(direction => dot(direction.vector, image))
  bends.push(dot(vector, image))
  @directions.push(Direction { vector, image, bends })
}

// Moves the point to the minimum for these parts. Returns false if it couldn't get there.
pub fn Subspace.minimize(
  edit self,
  among: Among,
  fixed: [F64],
  parts: [F64],
  edit point: Point,
) -> Bool {
  var added = 0
  loop {
    are_distinct = @settle(parts, edit point)
    if are_distinct and point.is_balanced(parts) { return true }
    if added >= @max_directions { return false }
    if not are_distinct or @directions.size >= max_kept { @start_over(among, fixed, edit point) }
    if @loose is none and @directions.size >= directions_before_loose {
      @loose = Loose.of(among, @curvature)
    }

    var vector = toward_own_parts(parts, point)
    if @loose is some(loose) { loose.find_steps(parts, point, edit vector) }
    image = among.times(vector)
    @add(vector, image)
    added += 1
  }
}

// Steps along directions that were nearly alike leave errors in the marginals, so they're worked
// out again too.
fn Subspace.start_over(edit self, among: Among, fixed: [F64], edit point: Point) {
  image = among.times(point.exposures)
  point.marginals = List.filled_by(image.size, i => image[i] + fixed[i])
  self = Subspace.new(@max_directions, point.exposures, image)
}

// Takes steps until they're small. Returns false if the directions are too alike to tell apart.
fn Subspace.settle(edit self, parts: [F64], edit point: Point) -> Bool {
  for _ in 0..max_steps_between_directions {
    change = @step(parts, edit point) else return false
    if change <= large_change { break }
  }

  true
}

fn Loose.of(among: Among, curvature: [F64]) -> Loose? {
  // A float's bits rise as it does, if it's positive.
  var positions = List.filled_by(curvature.size, i => i)
  positions.sort_by_int(i => Int(curvature[i].bits() >> 48))
  positions.truncate(curvature.size / holdings_per_loose)
  positions.sort()

  matrix = Matrix.filled_by(positions.size, (a, b) => if b <= a {
    among.at(positions[a], positions[b])
  } else {
    0.0
  })

  Loose { hessian: try cholesky.factor(matrix, positions.map(i => curvature[i])), positions }
}

fn Loose.find_steps(self, parts: [F64], point: Point, edit steps: [F64]) {
  downhill = @positions.map(i => parts[i] / point.exposures[i] - point.marginals[i])
  for at, step in @hessian.solve(downhill) { steps[@positions[at]] = step }
}

// Returns how each exposure would have to change to have its part, if the others stood still.
simd fn toward_own_parts(parts: [F64], point: Point) -> List<F64> {
  (exposures, marginals) = (point.exposures[..parts.size], point.marginals[..parts.size])
  var changes = List.filled(parts.size, 0.0)
  for i in 0..parts.size {
    changes[i] = objective.exact_exposure(parts[i], marginals[i] - exposures[i]) - exposures[i]
  }

  changes
}

// Takes one step, and returns the largest fraction by which it wanted to change an exposure.
// Returns none if the directions are too alike to tell apart.
fn Subspace.step(edit self, parts: [F64], edit point: Point) -> F64? {
  (downhill, curvature) = point.downhill_and_curvature(parts)
  @update_hessian(curvature)
  rows = @hessian_rows
  hessian = Matrix.filled_by(rows.size, (a, b) => rows[max(a, b)][min(a, b)])
  factored = try cholesky.factor(hessian, List.filled(rows.size, 0.0))
  amounts = factored.solve(@directions.map(direction => dot(direction.vector, downhill)))

  var step = List.filled(parts.size, 0.0), image = List.filled(parts.size, 0.0)
  for at, direction in @directions {
    add_scaled(edit step, direction.vector, amounts[at])
    add_scaled(edit image, direction.image, amounts[at])
  }

  change = largest_ratio(step, point.exposures)
  if not change.is_finite() { return none }

  length = if change <= safe_change { 1.0 } else { point.step_length(parts, step, image) }
  add_scaled(edit point.exposures, step, length)
  add_scaled(edit point.marginals, image, length)
  change
}

simd fn Subspace.update_hessian(edit self, take curvature: List<F64>) {
  if @curvature.is_empty() or has_drifted(@curvature, curvature) {
    @curvature = curvature
    @hessian_rows.clear()
  }

  size = @curvature.size
  var curved = List.filled(size, 0.0)
  for direction in @directions[@hessian_rows.size..] {
    vector = direction.vector[..size]
    for i in 0..size { curved[i] = @curvature[i] * vector[i] }

    var row = copy direction.bends
    for at, edit cell in row { cell += dot(@directions[at].vector, curved) }
    @hessian_rows.push(row)
  }
}

inline fn has_drifted(before: [F64], now: [F64]) -> Bool {
  require now.size == before.size

  var count = 0
  for i in 0..now.size {
    count += Int((now[i] - before[i]).abs() > max_drift * before[i])
  }

  count > 0
}

fn dot(a: [F64], b: [F64]) -> F64 { math.dot(a, b) }

simd fn add_scaled(edit sums: [F64], values: [F64], factor: F64) {
  require sums.size == values.size

  for at, value in values { sums[at] = factor.mul_add(value, sums[at]) }
}

simd fn largest_ratio(step: [F64], exposures: [F64]) -> F64 {
  require exposures.size == step.size

  var largest = 0.0
  for i, change in step { largest = max(largest, change.abs() / exposures[i]) }
  largest
}
