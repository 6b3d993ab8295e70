// A portfolio's total risk, each holding's part in it, and how far that is from the targets.
import math
import ./covariance { Covariance }
import ./portfolio { Holding, Portfolio }
import ./symmetric

const sum_tolerance = 1e-9

// Risk is the standard deviation of one period's gain, in money. A hedge's contribution is
// negative.
pub type Risk { pub readonly total: F64, pub readonly contributions: List<F64> }
  // The contributions add up to the total, within one part in a billion.
  claim @total == 0.0 and @contributions.all(one => one == 0.0)
    or @total > 0.0 and (@contributions.sum() / @total - 1.0).abs() <= 0.000_000_001

pub fn Risk.zero(holdings: Size) -> Risk {
  Risk { total: 0.0, contributions: List.filled(holdings, 0.0) }
}

pub spec fn Risk.is_of(self, held: Portfolio, covariance: Covariance) -> Bool {
  identical(self, measure(covariance, held.values()))
}

pub fn measure(covariance: Covariance, values: [F64]) -> Risk {
  // No mix looks safer than shrinkage allows.
  claim result.total * result.total >= covariance.least_variance(values)

  with_portfolio = covariance.times(values)
  measured = from_variances(List.filled_by(values.size, i => values[i] * with_portfolio[i]))
    else panic("shrinkage keeps a hedge from canceling to rounding")
  if not (measured.total * measured.total >= covariance.least_variance(values)) {
    panic("this mix looks riskless")
  }

  measured
}

// Returns how far each of several portfolios is from the targets, reading the matrix for them all
// at once.
pub fn Targets.distances(self, covariance: Covariance, portfolios: [List<F64>]) -> List<F64> {
  var distances = List<F64>()
  for batch in portfolios.chunks(symmetric.batch_size) {
    exposures =
      batch.map(values => List.filled_by(values.size, i => values[i] * covariance.volatilities[i]))
    distances.append(covariance.correlations.times_each(exposures, (at, marginals) => {
      parts = List.filled_by(marginals.size, i => exposures[at][i] * marginals[i])
      @distance(
        from_variances(parts) else panic("shrinkage keeps a hedge from canceling to rounding")
      )
    }))
  }

  distances
}

// Takes the covariance of each holding's gain with the whole portfolio's. Returns none if they
// cancel so nearly that the contributions wouldn't add up, or if they aren't numbers.
pub fn from_variances(parts: [F64]) -> Risk? {
  variance = math.sum(parts)
  if variance <= 0.0 { return Risk.zero(parts.size) }

  total = variance.sqrt()
  contributions = parts.map(part => part / total)
  adds_up = total > 0.0 and (contributions.sum() / total - 1.0).abs() <= sum_tolerance
  if adds_up { Risk { total, contributions } } else { none }
}

// Returns a holding's share of the total risk, or none if there's no risk to share.
pub fn Risk.share(self, holding: Size) -> F64? {
  if @total > 0.0 { @contributions[holding] / @total } else { none }
}

// Returns the holdings' positions, in order of their contributions.
pub fn Risk.largest_first(self) -> List<Int> {
  List.filled_by(@contributions.size, i => i).sorted_by(i => -@contributions[i])
}

// The shares of risk that are wanted, which add up to 1. A holding with none is left out of the
// balance: it carries what it carries, and the others divide the rest.
pub data Targets { shares: List<F64?> }

// A holding with no risk can't be given a share of it, so it's left out.
pub fn Targets.of(holdings: [Holding], covariance: Covariance) -> Targets {
  claim result.shares.size == holdings.size
  claim every i, share in result.shares { share is none or covariance.has_risk(i) }

  var wanted = List<F64?>()
  for i, holding in holdings {
    wanted.push(if covariance.volatilities[i] > 0.0 { holding.target } else { none })
  }

  total = wanted.map(target => target else 0.0).sum()
  Targets { shares: wanted.map(target => if total > 0.0 { (try target) / total } else { none }) }
}

// Returns the risk that's carried by the holdings that have a target.
pub fn Targets.shared_risk(self, risk: Risk) -> F64 {
  var shared = 0.0
  for i, share in @shares {
    if share is not none { shared += risk.contributions[i] }
  }

  shared
}

// Returns the root of the summed squares of the gaps between shares and targets, so one large gap
// counts for more than many small ones. It's infinite unless the risk to share is above 0, so that
// selling everything, or holding only hedges, never looks balanced.
pub fn Targets.distance(self, risk: Risk) -> F64 {
  shared = @shared_risk(risk)
  if not (shared > 0.0) { return F64.infinity() }

  var squares = 0.0
  for i, share in @shares {
    if share is some(wanted) { squares += (risk.contributions[i] / shared - wanted).powi(2) }
  }

  squares.sqrt()
}
