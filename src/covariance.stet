// Estimates how every holding moves with every other.
//
// A short history makes some pairs look more alike than they are and others less, and with fewer
// periods than holdings it even makes some mixes look riskless. So each correlation is shrunk
// toward the average one, as Ledoit and Wolf propose, by the share of their spread that chance
// would explain (Schäfer and Strimmer's estimate).
import math
import ./history { Period, min_returns }
import ./matrix { Matrix }
import ./series

// Shrinking toward a correlation of 1 would leave the matrix singular.
const max_common_correlation = 0.99

// The covariance of two holdings is their correlation times both their volatilities.
pub data Covariance {
  volatilities: List<F64>,  // For one period. It's 0 for a holding whose returns never vary.
  correlations: Matrix,     // This is positive definite.
  shrinkage: F64,           // How far the correlations were moved, from 0 to 1.
  common_correlation: F64,  // What they were moved toward.
}

pub fn Covariance.at(self, a: Size, b: Size) -> F64 {
  @volatilities[a] * @volatilities[b] * @correlations.at(a, b)
}

pub fn Covariance.times(self, values: [F64]) -> List<F64> {
  require values.size == @volatilities.size

  var product = @correlations.times(List.filled_by(values.size, i => values[i] * @volatilities[i]))
  for i, volatility in @volatilities { product[i] *= volatility }
  product
}

pub fn estimate(periods: [Period]) -> Covariance {
  require periods.size >= min_returns

  all_series = series.of_all(periods)
  volatilities = all_series.map(one => one.volatility)
  var moves = List<List<F64>>()
  for one in take all_series { moves.push(take one.moves) }

  sample = matrix.cross_products(moves, periods.size)
  (shrinkage, common_correlation) = choose_shrinkage(sample, moves, volatilities)
  correlations = Matrix.filled_by(sample.size, (a, b) => {
    if a == b { return 1.0 }
    if volatilities[a] == 0.0 or volatilities[b] == 0.0 { return 0.0 }
    (1.0 - shrinkage) * sample.at(a, b) + shrinkage * common_correlation
  })

  Covariance { volatilities, correlations, shrinkage, common_correlation }
}

// Returns how far to shrink the correlations, and toward what.
fn choose_shrinkage(sample: Matrix, moves: [List<F64>], volatilities: [F64]) -> (F64, F64) {
  risky = volatilities.count(volatility => volatility > 0.0)
  if risky < 2 { return (0.0, 0.0) }

  // These are over every ordered pair of different holdings. One with no risk adds 0.
  pairs = F64(risky * (risky - 1))
  var sum = 0.0, squares = 0.0
  for row in 0..sample.size {
    below = sample.row(row)[..row]
    sum += 2.0 * math.sum(below)
    squares += 2.0 * math.dot(below, below)
  }

  common = (sum / pairs).clamp(0.0, max_common_correlation)
  spread = squares - 2.0 * common * sum + pairs * common * common
  length = F64(moves[0].size)
  noise = (squared_products(moves) - squares / length) * length / (length - 1.0)

  // Some shrinkage is always kept, since it's what makes the matrix positive definite.
  shrinkage = if noise >= spread or spread <= 0.0 { 1.0 } else { max(noise / spread, 1.0 / length) }
  (shrinkage, common)
}

// Returns the sum of (a × b)² over every period and every ordered pair of different series. Keeping
// a running sum of squares does that without visiting the pairs.
simd fn squared_products(moves: [List<F64>]) -> F64 {
  length = moves[0].size
  var earlier = List.filled(length, 0.0), sums = List.filled(length, 0.0)
  for one in moves {
    row = one[..length]
    for at in 0..length {
      square = row[at] * row[at]
      sums[at] += square * earlier[at]
      earlier[at] += square
    }
  }

  2.0 * math.sum(sums)
}
