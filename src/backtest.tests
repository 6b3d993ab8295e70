import random
import ./balancing
import ./samples { day, free, locked }

fn family() -> Portfolio {
  Portfolio {
    holdings: [free(9000, 1.0), free(500, 1.0), free(500, 2.0), locked(700, none)],
    cash: 50,
  }
}

fn tested(periods: [Period], start: Date) -> Backtest {
  run(family(), gaps.fill(periods), start, Terms {}) else panic("the history is long enough")
}

test "another future changes the outcome, but not the trades" (seed: u8) {
  periods = samples.starting_at(samples.market(seed, 4, 40), [0, 10, each(0, 29, 35)])
  other = periods[..30] + samples.market(Int(seed) + 1000, 4, 50)[30..]
  (one, two) = (tested(periods, day(30)), tested(other, day(30)))
  expect one.decision.proposed.trades?.trades == two.decision.proposed.trades?.trades
  expect one.results.unchanged.forecast == two.results.unchanged.forecast
  expect one.results.traded?.forecast == two.results.traded?.forecast
  expect one.results.unchanged.outcome.gain != two.results.unchanged.outcome.gain
}

// The third holding has a gap just before the test, and all have one on its first day.
fn with_gaps(take periods: List<Period>) -> List<Period> {
  for (at, holding) in [(5, 0), (12, 1), (29, 2), (30, 0), (30, 1), (30, 2), (30, 3)] {
    samples.set_return(edit periods[at], holding, none)
  }

  periods
}

test "the future doesn't reach the trades through the averages that fill the gaps" (seed: u8) {
  periods = with_gaps(samples.starting_at(samples.market(seed, 4, 40), [0, 10, each(0, 27, 28)]))
  other = periods[..30] + samples.market(Int(seed) + 1000, 4, 50)[30..]
  (one, two) = (tested(periods, day(30)), tested(other, day(30)))
  expect one.decision.covariance.volatilities == two.decision.covariance.volatilities
  expect one.decision.proposed.trades?.trades == two.decision.proposed.trades?.trades
  expect one.results.unchanged.forecast == two.results.unchanged.forecast
  expect one.results.traded?.forecast == two.results.traded?.forecast
}

test "a gap in the test earns the average of all its holding's returns" {
  periods = with_gaps(samples.market(2, 4, 40))
  var values = family().values()
  for i, edit value in values {
    known = periods.filter_map(period => period.returns.at(i))
    for period in periods[30..] {
      value *= 1.0 + (period.returns.at(i) else known.sum() / F64(known.size))
    }
  }

  gain = (values.sum() + 50.0) / 10_750.0 - 1.0
  expect tested(periods, day(30)).results.unchanged.outcome.gain.is_near(gain, 1e-12)
}

test "the period that's dated at the start is tested on, and the one before it is learned from" {
  periods = samples.market(1, 4, 40)
  expect default_start(periods) == day(30)
  found = tested(periods, day(30))
  expect found.results.earlier == Span { count: 30, first: day(0), last: day(29) }
  expect found.results.later == Span { count: 10, first: day(30), last: day(39) }

  var changed = copy periods
  samples.set_return(edit changed[29], 0, 0.5)
  expect tested(changed, day(30)).decision.proposed.trades?.trades
    != found.decision.proposed.trades?.trades
  expect tested(changed, day(30)).results.unchanged.outcome == found.results.unchanged.outcome
}

test "six periods are enough for a test, and five aren't" {
  for length in 3..=13 {
    periods = samples.market(1, 4, length)
    found = run(family(), gaps.fill(periods), default_start(periods), Terms {})
    expect found?.results.later.count == if length < 6 { none } else { some(3) }
  }
}

test "the traded trial holds what the trades leave, and pays their fees" {
  periods = samples.market(2, 4, 40)
  terms = Terms { fees: trades.Fees { fixed: 5, percent: 1 } }
  found = run(family(), gaps.fill(periods), day(30), terms) else panic("the history is long enough")
  list = found.decision.proposed.trades else panic("the family is far from its targets")
  for (trial, held) in [
    (some(found.results.unchanged), family()),
    (found.results.traded, list.after()),
  ] {
    var values = held.values()
    for period in periods[30..] {
      for i, edit value in values { value *= 1.0 + (period.returns.at(i) else never) }
    }

    gain = (values.sum() + F64(held.cash)) / 10_750.0 - 1.0
    expect trial is some(one) and one.outcome.gain.is_near(gain, 1e-12)
  }
}

test "the test trades within the limits" {
  periods = samples.market(5, 4, 40)
  limits = Limits { max_weights: Map.of_pairs([(1, portfolio.Limit(6))]), max_sales: 10 }
  expect tested(periods, day(30)).decision.proposed.trades is some(list) and not limits.allows(list)

  found = run(family(), gaps.fill(periods), day(30), Terms {}, limits)
    else panic("the history is long enough")
  list = found.decision.proposed.trades else panic("the family is far from its targets")
  expect list.sales() <= 1075 and list.after().holdings[1].quantity <= 645
}

test "the test picks its hedges from the earlier returns, whatever the later ones say" {
  var rng = random.new(1)
  periods = samples.periods_of(List.filled_by(400, at => {
    (stake, sign) = (rng.normal(), if at < 100 { -1.0 } else { 1.0 })
    [stake, sign * stake + rng.normal(), rng.normal(), rng.normal()].map(move => 0.01 * move)
  }))

  holdings = [locked(90_000, none), free(500, 1.0), free(9000, 1.0), free(500, 1.0)]
  held = Portfolio { holdings, cash: 0 }
  expect balancing.balanced_list(held, covariance.estimate(periods), Terms {}).hedges.is_empty()

  found = run(held, gaps.fill(periods), day(100), Terms {}) else panic("the history is long enough")
  by_hand = run(held.with_locked([1]), gaps.fill(periods), day(100), Terms {}) else never
  expect found.decision.proposed.hedges == [1] and found.results.traded is not none
  expect (found.results.unchanged, found.results.traded)
    == (by_hand.results.unchanged, by_hand.results.traded)
}

test "in a market that doesn't change, the forecast and the balance hold up" {
  found = tested(samples.market(5, 4, 4000), day(2000))
  traded = found.results.traded else panic("the family is far from its targets")
  expect (traded.outcome.risk.total / traded.forecast).is_near(1.0, 0.2)
  expect traded.distance < found.results.unchanged.distance / 2.0
}
