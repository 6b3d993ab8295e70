// What we'd hold if there were no lots or fees.
import ./covariance { Covariance }
import ./matrix { Matrix }
import ./money
import ./portfolio { Portfolio }
import ./risk { Targets }
import ./solver { Problem }

// A holding has no value here if it's to be left alone. If the goals aren't exact, no mix was found
// that divides the other holdings' risk in proportion to their targets.
pub data Goals { values: List<F64?>, is_exact: Bool }

pub fn find(held: Portfolio, covariance: Covariance) -> Goals {
  targets = Targets.of(held.holdings, covariance)
  var values: List<F64?> = List.filled(held.holdings.size, none)
  var kept = held.values(), budget = held.cash
  var wanted = List<Size>(), shares = List<F64>()
  for i, holding in held.holdings {
    share = targets.shares[i] else continue
    if holding.is_locked { continue }

    // A holding that's to carry no risk is sold, apart from any odd lot.
    stays = if share > 0.0 { 0 } else { money.value(holding.quantity % holding.lot, holding.price) }
    budget += holding.value() - stays
    kept[i] = F64(stays)
    values[i] = 0.0
    if share > 0.0 {
      wanted.push(i)
      shares.push(share)
    }
  }

  if wanted.is_empty() or budget == 0 { return Goals { values, is_exact: true } }

  with_kept = covariance.times(kept)
  solution = solver.solve(Problem {
    correlations: Matrix.filled_by(
      wanted.size,
      (a, b) => covariance.correlations.at(wanted[a], wanted[b]),
    ),
    volatilities: wanted.map(i => covariance.volatilities[i]),
    shares,
    fixed: wanted.map(i => with_kept[i] / covariance.volatilities[i]),
    budget: F64(budget),
  })

  for at, i in wanted { values[i] = solution.values[at] }
  Goals { values, is_exact: solution.is_exact }
}

// Returns the values that are a fraction of the way to the goals. The cash is all invested, however
// small the fraction.
pub fn Goals.partway(self, held: Portfolio, fraction: F64) -> List<F64?> {
  budget = @values.map(goal => goal else 0.0).sum()
  from_cash = if budget > 0.0 { F64(held.cash) / budget } else { 0.0 }
  now = held.values()
  List.filled_by(now.size, i => {
    goal = try @values[i]
    fraction * goal + (1.0 - fraction) * (now[i] + from_cash * goal)
  })
}
