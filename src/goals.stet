// What we'd hold if there were no lots or fees.
import ./covariance { Covariance }
import ./money
import ./portfolio { Portfolio }
import ./risk { Targets }
import ./solver { Problem }

// A holding has no value here if it's to be left alone. If the goals aren't exact, no mix was found
// that divides the risk of all the free holdings in proportion to their targets.
pub data Goals { values: List<F64?>, is_exact: Bool }

// There's an item for each holding, and none for one that's locked or has no risk.
pub spec fn is_for_tradable(items: [F64?], held: Portfolio, covariance: Covariance) -> Bool {
  items.size == held.holdings.size and every i, holding in held.holdings {
    items[i] is none or (not holding.is_locked and covariance.has_risk(i))
  }
}

// Only the holdings that are free, and have a target, are traded.
pub fn find(held: Portfolio, covariance: Covariance) -> Goals {
  claim is_for_tradable(result.values, held, covariance)

  var shares = Targets.of(held.holdings, covariance).shares
  for i, holding in held.holdings {
    if holding.is_locked { shares[i] = none }
  }

  for_shares(held, covariance, shares)
}

// Returns what every holding would be worth, including those that are left alone.
fn Goals.all_values(self, held: Portfolio) -> List<F64> {
  now = held.values()
  List.filled_by(now.size, i => @values[i] else now[i])
}

// Returns the holdings that would contribute less than nothing at these goals.
pub fn Goals.hedges(self, held: Portfolio, covariance: Covariance) -> List<Int> {
  measured = risk.measure(covariance, @all_values(held))
  List
    .filled_by(@values.size, i => i)
    .filter(i => @values[i] is not none and measured.contributions[i] < 0.0)
}

// Only the holdings that have a share are traded.
fn for_shares(held: Portfolio, covariance: Covariance, shares: [F64?]) -> Goals {
  claim result.values.size == held.holdings.size
  claim every i, value in result.values { value is none or shares.get(i) is some(some(_)) }

  var values: List<F64?> = List.filled(held.holdings.size, none)
  var kept = held.values(), budget = held.cash, wanted = List<Size>()
  for i, holding in held.holdings {
    share = shares[i] else continue

    // A holding that's to carry no risk is sold, apart from any odd lot.
    stays = if share > 0.0 { 0 } else { money.value(holding.quantity % holding.lot, holding.price) }
    budget += holding.value() - stays
    kept[i] = F64(stays)
    values[i] = 0.0
    if share > 0.0 { wanted.push(i) }
  }

  if wanted.is_empty() or budget == 0 { return Goals { values, is_exact: true } }

  with_kept = covariance.times(kept)
  solution = solver.solve(Problem {
    correlations: covariance.correlations,
    holdings: wanted,
    volatilities: wanted.map(i => covariance.volatilities[i]),
    shares: wanted.filter_map(i => shares[i]),
    fixed: wanted.map(i => with_kept[i] / covariance.volatilities[i]),
    budget: F64(budget),
  })

  for at, i in wanted { values[i] = solution.values[at] }
  Goals { values, is_exact: solution.is_exact }
}

// Returns the values that are a fraction of the way to the goals. The cash is all invested, however
// small the fraction.
pub fn Goals.partway(self, held: Portfolio, fraction: F64) -> List<F64?> {
  claim result.size == held.holdings.size
  claim every i, value in result { value is none or @values.get(i) is some(some(_)) }

  budget = @values.map(goal => goal else 0.0).sum()
  from_cash = if budget > 0.0 { F64(held.cash) / budget } else { 0.0 }
  now = held.values()
  List.filled_by(now.size, i => {
    goal = try @values[i]
    fraction * goal + (1.0 - fraction) * (now[i] + from_cash * goal)
  })
}
