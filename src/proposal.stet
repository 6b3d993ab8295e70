// Chooses the trades to propose, if any are worth making.
import parallel
import ./covariance { Covariance }
import ./goals { Goals }
import ./money
import ./portfolio { Portfolio }
import ./risk { Risk, Targets }
import ./rounding { Terms }
import ./trades { TradeList }

// A hundredth of a point, which is the least that the report can show.
const min_gain = 1e-4

// Going only part of the way to the goals can be better, once lots and locks have had their say.
const steps_to_goals = 10

// With no trades, the risk after is the risk before.
pub data Proposal { trades: TradeList?, has_exact_goals: Bool, risk_before: Risk, risk_after: Risk }

// Returns how far a portfolio is from its targets.
spec fn imbalance(held: Portfolio, covariance: Covariance) -> F64 {
  Targets.of(held.holdings, covariance).distance(risk.measure(covariance, held.values()))
}

spec fn improves(list: TradeList, held: Portfolio, covariance: Covariance) -> Bool {
  identical(list.before, held) and imbalance(list.after(), covariance) < imbalance(held, covariance)
}

pub fn choose(held: Portfolio, covariance: Covariance, terms: Terms) -> Proposal {
  claim if result.trades is some(list) {
    improves(list, held, covariance) and list.fees == terms.fees
  }

  ideal = goals.find(held, covariance)
  risk_before = risk.measure(covariance, held.values())
  now = Targets.of(held.holdings, covariance).distance(risk_before)
  if best_way(ideal, held, covariance, terms, now) is some(lots) {
    list = TradeList.of(held, terms.fees, lots) else panic("rounding only makes allowed trades")
    after = list.after()
    risk_after = risk.measure(covariance, after.values())
    if Targets.of(after.holdings, covariance).distance(risk_after) < now {
      return Proposal { trades: list, has_exact_goals: ideal.is_exact, risk_before, risk_after }
    }
  }

  Proposal { trades: none, has_exact_goals: ideal.is_exact, risk_after: risk_before, risk_before }
}

// A way to trade, and the values that it would leave.
data Way { lots: List<Int>, values: List<F64> }

// Returns the lots to trade, if any come clearly closer than `now`. The ways that trade less come
// first, and a later one has to be clearly better to win.
fn best_way(
  ideal: Goals,
  held: Portfolio,
  covariance: Covariance,
  terms: Terms,
  now: F64,
) -> List<Int>? {
  ways_by_step = parallel.filled_by(steps_to_goals, step => {
    values = ideal.partway(held, F64(step + 1) / F64(steps_to_goals))
    rounding.toward(values, held, terms).map(lots => Way { values: values_after(held, lots), lots })
  })

  var all_lots = List<List<Int>>(), portfolios = List<List<F64>>()
  for ways in take ways_by_step {
    for way in take ways {
      all_lots.push(take way.lots)
      portfolios.push(take way.values)
    }
  }

  var best: Int? = none, lowest = now
  for at, distance in Targets.of(held.holdings, covariance).distances(covariance, portfolios) {
    if lowest - distance >= min_gain { (best, lowest) = (at, distance) }
  }

  all_lots.swap_remove(try best)
}

fn values_after(held: Portfolio, lots: [Int]) -> List<F64> {
  List.filled_by(lots.size, i => {
    holding = held.holdings[i]
    F64(money.value(holding.quantity + lots[i] * holding.lot, holding.price))
  })
}
