// Words the results for a person to read.
import ./covariance { Covariance }
import ./figures { cents, grid, percent, points, ratio, section, whole }
import ./history { Period }
import ./portfolio { Portfolio }
import ./risk { Risk, Targets }

pub fn estimate(portfolio: Portfolio, periods: [Period], covariance: Covariance) -> Text {
  var body = "{portfolio.holdings.size.with_noun("holding", "holdings")}, and {span(periods)}, "
  body += "about {whole(history.periods_per_year(periods))} a year.\n"
  body += "Correlations are shrunk {percent(covariance.shrinkage)} of the way toward "
  body += "{figures.fixed(covariance.common_correlation, 2)}, to allow for chance.\n"
  for i, holding in portfolio.holdings {
    if covariance.volatilities[i] == 0.0 {
      body += "{holding.name} has returns that never vary, so it's left out of the balance.\n"
    }
  }

  section("Estimate", body)
}

fn span(periods: [Period]) -> Text {
  "{periods.size.with_commas()} periods from {periods[0].date} to {periods[periods.size - 1].date}"
}

// Lists the holdings, with the largest contribution first.
pub fn contributions(
  title: Str,
  portfolio: Portfolio,
  covariance: Covariance,
  periods_per_year: F64,
) -> Text {
  values = portfolio.values()
  worth = F64(portfolio.total_value())
  measured = risk.measure(covariance, values)
  targets = Targets.of(portfolio.holdings, covariance)
  to_yearly = periods_per_year.sqrt()

  // The targets divide only the risk that holdings without one don't carry.
  shared = ratio(targets.shared_risk(measured), measured.total) else 1.0

  var rows: List<List<Text>> = [["Holding", "Value", "Weight", "Risk a year", "Share", "Target"]]
  for i in largest_first(measured) {
    holding = portfolio.holdings[i]
    rows.push([
      if holding.is_locked { "{holding.name} (locked)" } else { holding.name },
      cents(holding.value()),
      percent(ratio(values[i], worth)),
      whole(measured.contributions[i] * to_yearly),
      percent(measured.share(i)),
      percent(targets.shares[i].map(share => share * shared)),
    ])
  }

  rows.push(["Cash", cents(portfolio.cash), percent(ratio(F64(portfolio.cash), worth))])
  rows.push([
    "Total",
    cents(portfolio.total_value()),
    percent(ratio(worth, worth)),
    whole(measured.total * to_yearly),
    percent(ratio(measured.contributions.sum(), measured.total)),
  ])

  var body = grid(rows)
  body += "Volatility: {percent(ratio(measured.total * to_yearly, worth))} a year. "
  body += "Distance from the targets: {points(targets.distance(measured))}.\n"
  section(title, body)
}

fn largest_first(measured: Risk) -> List<Int> {
  List.filled_by(measured.contributions.size, i => i).sorted_by(i => -measured.contributions[i])
}
