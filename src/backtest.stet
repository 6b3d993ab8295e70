// The test on later data. It asks what would have happened if we'd had today's portfolio on an
// earlier date, made the trades that this program would have proposed then, and held on.
import parallel
import time { Date }
import ./choosing
import ./covariance { Covariance }
import ./gaps { Filled }
import ./history { Period, Span, min_returns }
import ./limits { Limits }
import ./portfolio { Portfolio }
import ./proposal { Proposal }
import ./replay { Outcome }
import ./risk { Risk, Targets }
import ./trades { Terms }

// All that's known or chosen before the later periods are looked at.
pub data Decision { covariance: Covariance, proposed: Proposal }

// The decision is apart from the results, so that its estimate can go on to be built on.
pub data Backtest { decision: Decision, results: Results }

pub data Results {
  earlier: Span,
  later: Span,
  unchanged: Trial,
  traded: Trial?,    // This is none if no trades would have been proposed.
  unmeasured: Size,  // How many holdings had no risk to measure in the earlier periods.
}

// The forecast is of volatility, for one period and as a fraction of the portfolio's value.
pub data Trial { forecast: F64, outcome: Outcome, distance: F64 }

// The trial forecasts the risk of `after` by the estimate, and holds it through the later periods.
// Its gain is on what `before` was worth, so the fees count against it.
spec fn Trial.is_of(
  self,
  before: Portfolio,
  after: Portfolio,
  estimate: Covariance,
  later: [Period],
) -> Bool {
  (paid, worth) = (F64(before.total_value()), F64(after.total_value()))
  expected = risk.measure(estimate, after.values())
  identical(@forecast, if worth > 0.0 { expected.total / worth } else { 0.0 })
    and identical(@outcome, replay.hold(after.values(), F64(after.cash), paid, later))
    and identical(@distance, Targets.of(after.holdings, estimate).distance(@outcome.risk))
}

// By default, the test is on the last quarter of the periods.
pub fn default_start(periods: [Period]) -> Date {
  require periods.size >= min_returns

  periods[periods.size - max(periods.size / 4, min_returns)].date
}

spec fn can_split(periods: [Period], start: Date) -> Bool {
  periods.count(period => period.date < start) >= 3
    and periods.count(period => period.date >= start) >= 3
}

pub fn can_run(periods: [Period], start: Date) -> Bool {
  claim result == can_split(periods, start)

  periods.count(period => period.date < start) >= min_returns
    and periods.count(period => period.date >= start) >= min_returns
}

proof fn same_dates_split_alike(one: [Period], other: [Period], start: Date) {
  require one.size == other.size, every at in 0..one.size { one[at].date == other[at].date }

  claim one.count(period => period.date >= start) == other.count(period => period.date >= start)

  if one.size > 0 {
    same_dates_split_alike(one[..one.size - 1], other[..other.size - 1], start)
  }
}

// Tests on the periods that are dated `start` or later. Returns none if there are too few of those,
// or too few before them.
pub fn run(
  held: Portfolio,
  filled: Filled,
  start: Date,
  terms: Terms,
  limits: Limits = Limits {},
) -> Backtest? {
  spec past = filled.given.filter(period => period.date < start)
  spec future = filled.periods.filter(period => period.date >= start)

  claim (result is not none) == can_split(filled.given, start)

  // The decision is the one that the program would make from the earlier periods alone.
  claim if result?.decision is some(made) {
    identical(made.covariance, covariance.estimate(gaps.fill(past).periods))
      and identical(made.proposed, choosing.choose(held, made.covariance, terms, limits))
  }

  // One trial holds what we have, and the other holds exactly what the decision's trades leave.
  claim if result is some(Backtest {
    decision: made,
    results: Results { unchanged: kept, traded: changed, .. },
  }) {
    kept.is_of(held, made.proposed.held, made.covariance, future) and match made.proposed.trades {
      some(list) => changed is some(one) and one.is_of(held, list.after(), made.covariance, future)
      none => changed is none
    }
  }

  // The earlier gaps are filled afresh, since the averages in `filled` have seen the later returns.
  earlier = gaps.fill(filled.given.filter(period => period.date < start)).periods
  later = filled.periods.filter(period => period.date >= start)
  proof same_dates_split_alike(filled.periods, filled.given, start)
  if earlier.size < min_returns or later.size < min_returns { return none }

  decision = decide(held, earlier, terms, limits)
  estimate = decision.covariance
  proposed = decision.proposed
  (unchanged, traded) = parallel.both_complete(
    () => trial(held, proposed.held, estimate, proposed.risk_before, later),
    () => proposed.trades.map(
      list => trial(held, list.after(), estimate, proposed.risk_after, later)
    ),
  )

  unmeasured = estimate.volatilities.count(volatility => volatility == 0.0)
  results = Results {
    earlier: Span.of(earlier),
    later: Span.of(later),
    unchanged,
    traded,
    unmeasured,
  }

  Backtest { decision, results }
}

// Returns the estimate that `run` would make if the file had these periods and no gaps, without the
// rest of the test.
pub fn earlier_estimate(periods: [Period], start: Date) -> Covariance? {
  claim (result is not none) == can_split(periods, start)
  claim if result is some(estimate) {
    identical(estimate, covariance.estimate(periods.filter(period => period.date < start)))
  }

  if not can_run(periods, start) { return none }

  covariance.estimate(periods.filter(period => period.date < start))
}

// Whatever happens from the start of the test on, and however much of it there is, the estimates,
// the trades and the forecasts are the same.
pub proof fn future_is_unseen(
  held: Portfolio,
  terms: Terms,
  limits: Limits,
  start: Date,
  one: Filled,
  other: Filled,
) {
  require identical(
    one.given.filter(period => period.date < start),
    other.given.filter(period => period.date < start),
  )

  claim if run(held, one, start, terms, limits) is some(a)
      and run(held, other, start, terms, limits) is some(b) {
    identical(a.decision, b.decision)
      and identical(a.results.unchanged.forecast, b.results.unchanged.forecast)
      and identical(a.results.traded?.forecast, b.results.traded?.forecast)
  }
}

fn decide(held: Portfolio, earlier: [Period], terms: Terms, limits: Limits) -> Decision {
  estimate = covariance.estimate(earlier)
  Decision { proposed: choosing.choose(held, estimate, terms, limits), covariance: estimate }
}

fn trial(
  before: Portfolio,
  after: Portfolio,
  estimate: Covariance,
  expected: Risk,
  later: [Period],
) -> Trial {
  proved require expected.is_of(after, estimate)

  claim result.is_of(before, after, estimate, later)

  worth = F64(after.total_value())
  outcome = replay.hold(after.values(), F64(after.cash), F64(before.total_value()), later)
  Trial {
    forecast: if worth > 0.0 { expected.total / worth } else { 0.0 },
    distance: Targets.of(after.holdings, estimate).distance(outcome.risk),
    outcome,
  }
}
