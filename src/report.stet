// Words the results for a person to read.
import parallel
import ./analysis { Analysis, Inputs }
import ./backtest { Results, Trial }
import ./concentration
import ./covariance { Covariance }
import ./figures { cents, percent, points, ratio, section, whole }
import ./gaps { Filled }
import ./grid { Cell, Grid }
import ./history { Span }
import ./limits { Limits }
import ./portfolio { Limit, Portfolio }
import ./proposal { Proposal }
import ./risk { Risk, Targets }
import ./trades { Terms, TradeList }

const max_bets_shown = 5

type Section = estimate | bets | risk_now | trades | risk_after | later_data

pub fn full(inputs: Inputs, analysis: Analysis) -> Text {
  proved require analysis.proposed.is_for(inputs.held, analysis.estimate)

  Inputs { held, limits, terms, filled, .. } = inputs
  Analysis { estimate: covariance, proposed, tested } = analysis
  hedges = proposed.hedges
  per_year = history.periods_per_year(filled.periods)
  sections = parallel.map(Section.all, one => match one {
    :estimate => some(estimate(held, filled, covariance))
    :bets => largest_bets(proposed.held, covariance, proposed.risk_before)
    :risk_now => {
      title = "Risk now"
      contributions(
        title, proposed.held, hedges, limits, covariance, proposed.risk_before, per_year,
      )
    }
    :trades => proposed_trades(proposed, held, terms, limits)
    :risk_after => proposed.trades.map(list => {
      title = "Risk after the trades"
      contributions(title, list.after(), hedges, limits, covariance, proposed.risk_after, per_year)
    })
    :later_data => later_data(tested, per_year)
  })

  sections.filter_map(text => text).join("\n")
}

fn estimate(portfolio: Portfolio, filled: Filled, covariance: Covariance) -> Text {
  periods = filled.periods
  holdings = portfolio.holdings.size.with_noun("holding", "holdings")
  var body = "{holdings}, and {dates(Span.of(periods))}, "
  body += "about {whole(history.periods_per_year(periods))} a year.\n"
  body += "Correlations are shrunk {percent(covariance.correlations.shrinkage)} of the way toward "
  body += "{figures.fixed(covariance.correlations.common, 2)}, to allow for chance.\n"
  spared = covariance.correlations.closeness.count(closeness => closeness > 0.0)
  if spared > 0 {
    body += "They're shrunk less for {spared.with_noun("holding", "holdings")} with a close link.\n"
  }

  for i, holding in portfolio.holdings {
    count = history.count_returns(periods, i)
    if covariance.volatilities[i] == 0.0 {
      body += "{holding.name} has returns that never vary, so it's left out of the balance.\n"
    } else if count < periods.size {
      body += "{holding.name} has only the last {count.with_commas()} returns, "
      body += "so its estimates are rougher.\n"
    }
  }

  if filled.counts.find_max_by(count => count) is some(most) {
    body += "Gaps filled with average returns: {filled.counts.sum(count => Int(count)).with_commas()}, "
    body += "the most in {portfolio.holdings[most].name} ({filled.counts[most].with_commas()}).\n"
  }

  section("Estimate", body)
}

fn dates(span: Span) -> Text {
  "{span.count.with_commas()} periods from {span.first} to {span.last}"
}

fn largest_bets(portfolio: Portfolio, covariance: Covariance, measured: Risk) -> Text {
  proved require measured.is_of(portfolio, covariance)

  title = "Largest bets"
  values = portfolio.values()
  bets = concentration.bets(covariance, values, measured)
  if bets.is_empty() {
    return section(title, "None, since nothing that's held has any risk.\n")
  }

  var rows = Grid.new()
  rows.add_words(["Led by", "Holdings", "Weight", "Share of risk"])
  for bet in bets.first_items(max_bets_shown) {
    rows.add([
      :words(portfolio.holdings[bet.leader].name),
      :count(bet.size),
      :percent(ratio(bet.value, F64(portfolio.total_value()))),
      :percent(ratio(bet.risk, measured.total)),
    ])
  }

  var body = rows.text()
  body += "A bet is a holding, and those whose correlation with it is "
  body += "{concentration.min_correlation} or more.\n"
  section(title, body)
}

// Lists the holdings, with the largest contribution first.
fn contributions(
  title: Str,
  portfolio: Portfolio,
  hedges: [Int],
  limits: Limits,
  covariance: Covariance,
  measured: Risk,
  periods_per_year: F64,
) -> Text {
  proved require measured.is_of(portfolio, covariance)

  values = portfolio.values()
  worth = F64(portfolio.total_value())
  targets = Targets.of(portfolio.holdings, covariance)
  to_yearly = periods_per_year.sqrt()

  // The targets divide only the risk that holdings without one don't carry.
  shared = ratio(targets.shared_risk(measured), measured.total) else 1.0

  var rows = Grid.new()

  // Without any maximum, the last column is left off.
  columns = if limits.max_weights.is_empty() { 6 } else { 7 }
  rows.add_words(["Holding", "Value", "Weight", "Risk a year", "Share", "Target", "Max"][..columns])
  for i in measured.largest_first() {
    holding = portfolio.holdings[i]
    mark = if holding.is_locked and hedges.has(i) { "hedge" } else { "locked" }
    locked_name = if holding.is_locked { "{holding.name} ({mark})" } else { "" }
    cells: [Cell; 7] = [
      :words(if holding.is_locked { locked_name[..] } else { holding.name[..] }),
      :cents(holding.value()),
      :percent(ratio(values[i], worth)),
      :whole(measured.contributions[i] * to_yearly),
      :percent(measured.share(i)),
      :percent(if shared < 0.0 { none } else { targets.shares[i].map(share => share * shared) }),
      :percent(limits.max_weights.get(i).map(limit => fraction(limit))),
    ]
    rows.add(cells[..columns])
  }

  rows.add([:words("Cash"), :cents(portfolio.cash), :percent(ratio(F64(portfolio.cash), worth))])
  rows.add([
    :words("Total"),
    :cents(portfolio.total_value()),
    :percent(ratio(worth, worth)),
    :whole(measured.total * to_yearly),
    :percent(ratio(measured.contributions.sum(), measured.total)),
  ])

  var body = rows.text()
  body += "Volatility: {percent(ratio(measured.total * to_yearly, worth))} a year. "
  body += "Distance from the targets: {points(targets.distance(measured))}.\n"
  if concentration.independent_bets(covariance, values, measured) is some(count) {
    body += "These holdings diversify as well as {figures.fixed(count, 1)} independent bets would.\n"
  }

  section(title, body)
}

fn proposed_trades(proposed: Proposal, held: Portfolio, terms: Terms, limits: Limits) -> Text {
  var body = if proposed.trades is some(list) {
    "{trade_grid(list)}\n{cash_grid(list)}"
  } else {
    "None. No trades were found that, in whole lots and after fees, come closer to the targets.\n"
  }

  if terms.smallest_trade() > 0.01 {
    body += "Trades worth less than {cents(terms.smallest_trade())} weren't considered.\n"
  }

  if not proposed.has_exact_goals {
    body += "No mix was found that meets the targets, even without lots. Holdings that hedge what "
    body += "can't be sold are left as they are, unless balancing them was found to help.\n"
  }

  if held.holdings.any(holding => holding.is_locked and holding.target is not none) {
    body += "A locked holding's target counts toward the balance, and can hold other trades back. "
    body += "Leave it blank to balance the others around that holding.\n"
  }

  section("Trades", body + limit_lines(proposed, limits))
}

fn limit_lines(proposed: Proposal, limits: Limits) -> Text {
  if limits.is_empty() { return "" }

  var lines = ""
  if limits.max_sales is some(limit) {
    sales = proposed.trades.map(list => list.sales()) else 0
    sold = ratio(F64(sales), F64(proposed.held.total_value())) else 0.0
    lines += "Sales are {percent(sold)} of the portfolio, "
    lines += "and the limit is {percent(fraction(limit))}.\n"
  }

  after = proposed.after()
  worth = F64(after.total_value())
  for i in limits.over(after) {
    holding = after.holdings[i]
    limit = limits.max_weights.get(i) else panic("only a holding with a maximum can be over it")
    lines += "{holding.name} is at {percent(ratio(F64(holding.value()), worth))}, "
    lines += "above its maximum of {percent(fraction(limit))}.\n"
  }

  lines
}

fn fraction(limit: Limit) -> F64 { F64(limit) / 100.0 }

// Sales come first, since they pay for the purchases.
fn trade_grid(list: TradeList) -> Text {
  var rows = Grid.new(word_columns: 2)
  rows.add_words(["Trade", "Holding", "Lots", "Quantity", "Price", "Amount", "Fee"])
  for (word, sign) in [("Sell", -1), ("Buy", 1)] {
    for i, trade in list.trades {
      if trade.quantity.sign() != sign { continue }

      holding = list.before.holdings[i]
      rows.add([
        :words(word),
        :words(holding.name),
        :count(trade.quantity.abs() / holding.lot),
        :count(trade.quantity.abs()),
        :price(holding.price),
        :cents(trade.amount.abs()),
        :cents(trade.fee),
      ])
    }
  }

  rows.text()
}

fn cash_grid(list: TradeList) -> Text {
  var rows = Grid.new()
  rows.add([:words("Cash before"), :cents(list.before.cash)])
  rows.add([:words("+ Sales"), :cents(list.sales())])
  rows.add([:words("- Purchases"), :cents(list.purchases())])
  rows.add([:words("- Fees"), :cents(list.total_fees())])
  rows.add([:words("= Cash after"), :cents(list.cash_after)])
  rows.text()
}

fn later_data(tested: Results?, periods_per_year: F64) -> Text {
  title = "Test on later data"
  found = tested else return section(title, "Skipped, since the history is too short to split.\n")

  var body = "Today's portfolio is traded as the {dates(found.earlier)} suggest,\n"
  body += "and then held through the {dates(found.later)}.\n"

  var columns: List<List<Text>> = [
    trial_labels,
    trial_column("Unchanged", found.unchanged, periods_per_year),
  ]
  if found.traded is some(traded) {
    columns.push(trial_column("Traded", traded, periods_per_year))
  } else {
    body += "No trades would have been proposed.\n"
  }

  var rows = Grid.new()
  for row in 0..trial_labels.size { rows.add_words(columns.map(column => column[row][..])) }
  body += rows.text()

  if found.unmeasured > 0 {
    body += "Not traded, for lack of any risk to measure before the test: "
    body += "{found.unmeasured.with_noun("holding", "holdings")}.\n"
  }

  section(title, body)
}

const trial_labels: List<Text> = [
  "",
  "Forecast volatility a year",
  "Actual volatility a year",
  "Actual distance from the targets",
  "Return, after fees",
  "Worst fall",
]

fn trial_column(title: Str, trial: Trial, periods_per_year: F64) -> List<Text> {
  [
    title,
    percent(trial.forecast * periods_per_year.sqrt()),
    percent(trial.outcome.risk.total * periods_per_year.sqrt()),
    points(trial.distance),
    percent(trial.outcome.gain),
    percent(trial.outcome.worst_fall),
  ]
}
