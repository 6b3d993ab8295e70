// What we'd hold if there were no lots or fees.
import ./covariance { Covariance }
import ./money
import ./portfolio { Portfolio }
import ./risk { Targets }
import ./solver { Problem }

// Each try is a whole solution, so after this many hedges, more and more are added at once, and
// only for as long as that comes closer.
const hedges_tried_singly = 5

// A holding has no value here if it's to be left alone. If the goals aren't exact, no mix was found
// that divides the risk of all the free holdings in proportion to their targets.
pub data Goals { values: List<F64?>, is_exact: Bool }

// There's an item for each holding, and none for one that's locked or has no risk.
pub spec fn is_for_tradable(items: [F64?], held: Portfolio, covariance: Covariance) -> Bool {
  items.size == held.holdings.size and every i, holding in held.holdings {
    items[i] is none or (not holding.is_locked and covariance.has_risk(i))
  }
}

// A hedge of what can't be sold may still lower the risk when all the free money is in it, so that
// it can never carry its share. Such hedges are left as they are, and the rest are balanced.
pub fn find(held: Portfolio, covariance: Covariance) -> Goals {
  claim is_for_tradable(result.values, held, covariance)

  var shares = Targets.of(held.holdings, covariance).shares
  for i, holding in held.holdings {
    if holding.is_locked { shares[i] = none }
  }

  var found = for_shares(held, covariance, shares), hedges = List<Int>()
  if found.is_exact { return found }

  while not found.is_exact {
    more = found.hedges(held, covariance)
    if more.is_empty() { break }

    hedges.append(more)
    found = for_shares(held, covariance, without(shares, hedges))
  }

  // A strong hedge takes all the money, so a weak one lowers the risk too, and is left with it. The
  // weakest are balanced after all, as many of them as come closest to the targets.
  weakest_first = found.by_strength(held, covariance, hedges)
  var closest = found.distance(held, covariance), count = 1
  while count < hedges.size {
    tried = for_shares(held, covariance, without(shares, weakest_first[count..]))
    if not tried.is_exact { break }

    distance = tried.distance(held, covariance)
    if distance < closest {
      (found, closest) = (tried, distance)
    } else if count >= hedges_tried_singly {
      break
    }

    count += 1 + count / hedges_tried_singly
  }

  Goals { values: found.values, is_exact: false }
}

fn without(shares: [F64?], holdings: [Int]) -> List<F64?> {
  claim result.size == shares.size
  claim every i, share in result { share is none or shares[i] is not none }

  var rest = copy shares
  for i in holdings { rest[i] = none }
  rest
}

// Returns what every holding would be worth, including those that are left alone.
fn Goals.all_values(self, held: Portfolio) -> List<F64> {
  now = held.values()
  List.filled_by(now.size, i => @values[i] else now[i])
}

fn Goals.distance(self, held: Portfolio, covariance: Covariance) -> F64 {
  Targets.of(held.holdings, covariance).distance(risk.measure(covariance, @all_values(held)))
}

// Returns the holdings that would contribute less than nothing at these goals.
fn Goals.hedges(self, held: Portfolio, covariance: Covariance) -> List<Int> {
  measured = risk.measure(covariance, @all_values(held))
  List
    .filled_by(@values.size, i => i)
    .filter(i => @values[i] is not none and measured.contributions[i] < 0.0)
}

// Sorts hedges by how much more of each it would take before it added to the risk at these goals.
fn Goals.by_strength(self, held: Portfolio, covariance: Covariance, hedges: [Int]) -> List<Int> {
  with_portfolio = covariance.times(@all_values(held))
  hedges.sorted_by(i => -with_portfolio[i] / covariance.volatilities[i].powi(2))
}

// Only the holdings that have a share are traded.
fn for_shares(held: Portfolio, covariance: Covariance, shares: [F64?]) -> Goals {
  claim result.values.size == held.holdings.size
  claim every i, value in result.values { value is none or shares.get(i) is some(some(_)) }

  var values: List<F64?> = List.filled(held.holdings.size, none)
  var kept = held.values(), budget = held.cash, wanted = List<Size>()
  for i, holding in held.holdings {
    share = shares[i] else continue

    // A holding that's to carry no risk is sold, apart from any odd lot.
    stays = if share > 0.0 { 0 } else { money.value(holding.quantity % holding.lot, holding.price) }
    budget += holding.value() - stays
    kept[i] = F64(stays)
    values[i] = 0.0
    if share > 0.0 { wanted.push(i) }
  }

  if wanted.is_empty() or budget == 0 { return Goals { values, is_exact: true } }

  with_kept = covariance.times(kept)
  solution = solver.solve(Problem {
    correlations: covariance.correlations,
    holdings: wanted,
    volatilities: wanted.map(i => covariance.volatilities[i]),
    shares: wanted.filter_map(i => shares[i]),
    fixed: wanted.map(i => with_kept[i] / covariance.volatilities[i]),
    budget: F64(budget),
  })

  for at, i in wanted { values[i] = solution.values[at] }
  Goals { values, is_exact: solution.is_exact }
}

// Returns the values that are a fraction of the way to the goals. The cash is all invested, however
// small the fraction.
pub fn Goals.partway(self, held: Portfolio, fraction: F64) -> List<F64?> {
  claim result.size == held.holdings.size
  claim every i, value in result { value is none or @values.get(i) is some(some(_)) }

  budget = @values.map(goal => goal else 0.0).sum()
  from_cash = if budget > 0.0 { F64(held.cash) / budget } else { 0.0 }
  now = held.values()
  List.filled_by(now.size, i => {
    goal = try @values[i]
    fraction * goal + (1.0 - fraction) * (now[i] + from_cash * goal)
  })
}
