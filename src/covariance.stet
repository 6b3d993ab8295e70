// Estimates how every holding moves with every other.
//
// A short history makes some pairs look more alike than they are and others less, and with fewer
// periods than holdings it even makes some mixes look riskless. So each correlation is shrunk
// toward the average one, as Ledoit and Wolf propose, by the share of their spread that chance
// would explain (Schäfer and Strimmer's estimate).
//
// Nearly all pairs share that one shrinkage, so it's chosen as if every history were whole.
// Otherwise a few short, noisy histories would wash out the links that are known well. Only the
// holdings with a link that's too close for chance are shrunk less.
import math
import ./blend
import ./closeness { Closeness }
import ./correlations { Correlations }
import ./history { Period, min_returns }
import ./sample
import ./series { Basis, Series }
import ./shortcut { Shortcut }
import ./symmetric { Symmetric }

// Shrinking toward a correlation of 1 would leave the matrix singular.
const max_common_correlation = 0.99

// Correlations that differ by less than the root of this differ only by rounding.
const min_spread = 1e-28

// Up to this many holdings, checking the whole matrix takes no time to speak of.
const max_checked = 200

// The covariance of two holdings is their correlation times both their volatilities.
pub data Covariance {
  volatilities: List<F64>,  // For one period. It's 0 for a holding whose returns never vary.
  correlations: Correlations,
  basis: Basis = Basis {},
}

pub spec fn Covariance.has_risk(self, holding: Int) -> Bool {
  @volatilities.get(holding) is some(volatility) and volatility > 0.0
}

pub fn Covariance.at(self, a: Size, b: Size) -> F64 {
  @volatilities[a] * @volatilities[b] * @correlations.at(a, b)
}

pub fn Covariance.times(self, values: [F64]) -> List<F64> {
  require values.size == @volatilities.size

  var product = @correlations.times(List.filled_by(values.size, i => values[i] * @volatilities[i]))
  for i, volatility in @volatilities { product[i] *= volatility }
  product
}

// Returns the least variance that these values can have, however well they hedge each other.
pub fn Covariance.least_variance(self, values: [F64]) -> F64 {
  math.sum(
    List.filled_by(
      values.size,
      i => @correlations.floor(i) * (values[i] * @volatilities[i]).powi(2),
    )
  )
}

// There's a floor under every mix's variance. A small matrix has been checked against it, and in a
// large one, `risk.measure` checks each mix that's shown.
spec fn Covariance.is_checked(self) -> Bool {
  (every holding in 0..@volatilities.size { @correlations.floor(holding) > 0.0 })
    and (@volatilities.size > 200 or @correlations.keeps_floor())
}

pub fn estimate(periods: [Period]) -> Covariance {
  require periods.size >= min_returns

  claim result.is_checked()

  estimate_after(periods, Basis {}, Symmetric.zeros(0))
}

// Returns the estimate on all these periods, given the one on the first of them. That's much less
// work than starting over, and gives the same apart from rounding.
pub fn Covariance.extend(take self, periods: [Period]) -> Covariance {
  require periods.size >= min_returns, periods.size >= @basis.end

  claim result.is_checked()

  Covariance { correlations, basis, .. } = take self
  estimate_after(periods, basis, correlations.into_sample())
}

fn estimate_after(periods: [Period], earlier: Basis, take matrix: Symmetric) -> Covariance {
  all = Series.of(periods, earlier)
  sample.multiply(all, periods, earlier, edit matrix)
  for slot in 0..matrix.size { matrix.set(slot, slot, 0.0) }

  (shrinkage, common) = choose_shrinkage(matrix, all, F64(periods.size))
  count = all.volatilities.size
  close: List<Closeness> = if shrinkage > blend.close_shrinkage {
    closeness.by_slot(matrix, all, periods)
  } else {
    List.filled(matrix.size, 0.0)
  }

  quick = if close.any(one => one > 0.0) {
    Shortcut.of(periods, all.basis)
  } else {
    Shortcut.unused()
  }

  correlations = Correlations.new(matrix, all.holdings, count, shrinkage, common, close, quick)
  if count <= max_checked and not correlations.keeps_floor() { panic("some mix looks riskless") }

  Covariance { correlations, volatilities: all.volatilities, basis: all.basis }
}

// Returns how far to shrink the correlations, and toward what. The sample's diagonal is 0.
fn choose_shrinkage(matrix: Symmetric, all: Series, length: F64) -> (F64, F64) {
  require 3.0 <= length <= 1e18

  // Whatever the sample is, some shrinkage is kept, and toward a matrix that's positive definite.
  claim matrix.size < 2 or (1e-19 <= 1.0 / length <= result.0 <= 1.0 and 0.0 <= result.1 <= 0.99)

  if matrix.size < 2 { return (0.0, 0.0) }

  // These are over every ordered pair of different holdings.
  pairs = F64(matrix.size * (matrix.size - 1))
  (sum, squares) = matrix.sum_and_squares()
  common = (sum / pairs).clamp(0.0, max_common_correlation)
  spread = squares - 2.0 * common * sum + pairs * common * common - all.late_noise
  noise = (all.squared_products - squares / length) * length / (length - 1.0)
  if not (common.is_finite() and spread.is_finite() and noise.is_finite()) {
    panic("moves have a length of 1, so their products can't overflow")
  }

  if noise >= spread or spread <= min_spread * pairs { return (1.0, common) }

  // Some shrinkage is always kept, since it's what makes the matrix positive definite.
  ((noise / spread).clamp(1.0 / length, 1.0), common)
}
