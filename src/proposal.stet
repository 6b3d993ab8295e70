// Chooses the trades to propose, if any are worth making.
import parallel
import ./covariance { Covariance }
import ./goals
import ./portfolio { Portfolio }
import ./risk { Targets }
import ./rounding { Terms }
import ./trades { Fees, TradeList }

// A hundredth of a point, which is the least that the report can show.
const min_gain = 1e-4

// Going only part of the way to the goals can be better, once lots and locks have had their say.
const steps_to_goals = 10

pub data Proposal { trades: TradeList?, has_exact_goals: Bool }

// Returns how far a portfolio is from its targets.
pub fn imbalance(held: Portfolio, covariance: Covariance) -> F64 {
  Targets.of(held.holdings, covariance).distance(risk.measure(covariance, held.values()))
}

spec fn improves(list: TradeList, held: Portfolio, covariance: Covariance) -> Bool {
  identical(list.before, held) and imbalance(list.after(), covariance) < imbalance(held, covariance)
}

pub fn choose(held: Portfolio, covariance: Covariance, terms: Terms) -> Proposal {
  claim if result.trades is some(list) {
    improves(list, held, covariance) and list.fees == terms.fees
  }

  ideal = goals.find(held, covariance)
  ways_by_step = parallel.filled_by(steps_to_goals, step => {
    rounding.toward(ideal.partway(held, F64(step + 1) / F64(steps_to_goals)), held, terms)
  })

  trades = best_of(ways_by_step.flat_map(ways => ways), held, covariance, terms.fees)
  Proposal { trades, has_exact_goals: ideal.is_exact }
}

// The ways that trade less come first, and a later one has to be clearly better to win.
fn best_of(ways: [List<Int>], held: Portfolio, covariance: Covariance, fees: Fees) -> TradeList? {
  claim if result is some(list) { improves(list, held, covariance) and list.fees == fees }

  now = imbalance(held, covariance)
  var best: TradeList? = none, lowest = now
  for lots in ways {
    list = TradeList.of(held, fees, lots) else panic("rounding only makes allowed trades")
    distance = imbalance(list.after(), covariance)
    if distance < now and lowest - distance >= min_gain {
      best = list
      lowest = distance
    }
  }

  best
}
