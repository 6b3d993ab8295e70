// Chooses the hedges to leave as they are.
//
// A hedge of what can't be sold may still lower the risk when all the free money is in it, so that
// it can never carry its share. It's then treated as if it were locked, with a blank target.
import ./balancing
import ./covariance { Covariance }
import ./goals { Goals }
import ./portfolio { Portfolio }
import ./risk { Risk, Targets }
import ./trades { Terms }

// Up to this many hedges are tried in every combination.
const max_combined = 5

// Among more hedges than this, there's usually one that can only just carry its share. The balanced
// holdings then carry so little risk that whole lots can't divide it.
const max_judged_without_lots = 10

// Each try is a whole solution, so in a larger portfolio the search ends after a few that miss.
const max_holdings_searched_fully = 64
const max_misses = 4

// The hedges to leave, the portfolio with those locked, and its goals.
pub data Plan { hedges: List<Int>, held: Portfolio, goals: Goals }

pub spec fn Plan.is_for(self, held: Portfolio, covariance: Covariance) -> Bool {
  @held.is_with_locked(held, @hedges)
    and identical(@goals, goals.find(@held, covariance))
    and goals.is_for_tradable(@goals.values, @held, covariance)
}

// The targets are within reach, or else no hedge is to blame.
pub spec fn needs_no_lock(held: Portfolio, covariance: Covariance) -> Bool {
  found = goals.find(held, covariance)
  found.is_exact or found.hedges(held, covariance).is_empty()
}

fn Plan.leaving(take hedges: List<Int>, held: Portfolio, covariance: Covariance) -> Plan {
  claim result.is_for(held, covariance) and result.hedges == hedges

  locked = held.with_locked(hedges)
  Plan { goals: goals.find(locked, covariance), held: locked, hedges }
}

pub fn plan(held: Portfolio, covariance: Covariance, terms: Terms) -> Plan {
  claim result.is_for(held, covariance) and needs_no_lock(result.held, covariance)
  claim if needs_no_lock(held, covariance) { identical(result.held, held) }

  var found = Plan.leaving([], held, covariance)
  while not found.goals.is_exact {
    more = found.goals.hedges(found.held, covariance)
    if more.is_empty() { break }

    found = Plan.leaving(found.hedges + more, held, covariance)
  }

  if found.hedges.size < 2 { found } else { with_fewer_hedges(found, held, covariance, terms) }
}

// A strong hedge takes all the money, so a weak one lowers the risk too, and is left with it. This
// balances as many as it can after all: the weaker half first, and in the end one at a time.
fn with_fewer_hedges(
  take first: Plan,
  held: Portfolio,
  covariance: Covariance,
  terms: Terms,
) -> Plan {
  proved require first.is_for(held, covariance)

  claim identical(result, first) or (result.is_for(held, covariance) and result.goals.is_exact)

  at_first = first.risk_after(covariance, terms)
  var left = weakest_first(first.hedges, held, covariance), found = first

  // `step` is how many to try at once. Once that's 1, `turn` counts the sets that have missed.
  var step = left.size / 2, turn = 0, misses = 0
  while held.holdings.size <= max_holdings_searched_fully or misses < max_misses {
    fewer = if step > 1 { some(copy left[step..]) } else { smaller_set(left, turn) }
    tried = Plan.leaving(fewer else break, held, covariance)
    if tried.goals.is_exact
        and (left.size <= max_judged_without_lots
          or tried.does_as_well(at_first, covariance, terms)) {
      (left, turn) = (tried.hedges, 0)
      found = tried
    } else {
      misses += 1
      if step <= 1 { turn += 1 }
    }

    step = min(step, left.size) / 2
  }

  found
}

// Returns the hedges without each one in turn. If they're few, it goes on to drop several at once,
// which may be within reach only together, since each brings its own money.
fn smaller_set(hedges: [Int], turn: Size) -> List<Int>? {
  if hedges.size > max_combined {
    dropped = try hedges.get(turn)
    return hedges.filter(i => i != dropped)
  }

  var sets: List<List<Int>> = [[]]
  for i in hedges { sets = sets.flat_map(set => [set, set + [i]]) }
  sets.filter(set => 0 < set.size < hedges.size).sorted_by(set => -set.size).get(turn)
}

// Sorts hedges by how much more of each it would take before it added to today's risk. That doesn't
// depend on which of them are locked.
fn weakest_first(hedges: [Int], held: Portfolio, covariance: Covariance) -> List<Int> {
  with_portfolio = covariance.times(held.values())
  hedges.sorted_by(i => -with_portfolio[i] / covariance.volatilities[i].powi(2))
}

fn Plan.risk_after(self, covariance: Covariance, terms: Terms) -> Risk {
  proved require goals.is_for_tradable(@goals.values, @held, covariance)

  balancing.toward(@goals, @held, covariance, terms).risk_after
}

// Returns whether the plan's trades come as close to its own targets as this other outcome does.
fn Plan.does_as_well(self, other: Risk, covariance: Covariance, terms: Terms) -> Bool {
  proved require goals.is_for_tradable(@goals.values, @held, covariance)

  targets = Targets.of(@held.holdings, covariance)
  targets.distance(@risk_after(covariance, terms)) <= targets.distance(other)
}
