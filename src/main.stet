// The command: reads its two files, and prints a report. It writes no files.
import cli
import cores
import io
import parallel
import system
import time { Date }
import ./backtest { Backtest }
import ./choosing
import ./covariance { Covariance }
import ./exports
import ./gaps { Filled }
import ./history { Period, min_returns }
import ./history_checks
import ./history_csv
import ./history_file
import ./holdings_file { HoldingsFile }
import ./input { BadInput }
import ./limits { Limits }
import ./money { Amount }
import ./portfolio { Limit, Portfolio }
import ./report
import ./trades { FeePercent, Fees, Terms }

// Shows where a portfolio's risk comes from, and proposes trades toward your targets for it.
data Options {
  holdings: cli.File,  // a CSV file of name, quantity, price, lot, target, locked and perhaps max
  returns: cli.File,  // a CSV file with a column of dates, and one of returns for each holding
  cash: Amount = 0,  // cash that's free to invest
  fee: Amount = 0,  // the fixed fee for each trade
  fee_percent: FeePercent = 0,  // a further fee, as a percentage of each trade
  min_trade: Amount = 0,  // skip trades below this, as well as those below 20 fixed fees
  max_weight: Limit?,  // the most that a holding may be of the portfolio, unless it has its own max
  max_sales: Limit?,  // the most that may be sold, as a percentage of the portfolio
  fill_gaps: Bool,  // count a blank after a holding's first return as its average return
  test_from: Date?,  // where the test on later data starts (the last quarter by default)
  csv: Export?,  // print only this, as CSV
}

type Export = trades | covariance

Options is cli.Cli {
  holdings as "HOLDINGS",
  returns as "RETURNS",
  cash as "--cash AMOUNT",
  fee as "--fee AMOUNT",
  fee_percent as "--fee-percent PERCENT",
  min_trade as "--min-trade AMOUNT",
  max_weight as "--max-weight PERCENT",
  max_sales as "--max-sales PERCENT",
  fill_gaps as "--fill-gaps",
  test_from as "--test-from DATE",
  csv as "--csv"
}

fn Options.terms(self) -> Terms {
  Terms { fees: Fees { fixed: @fee, percent: @fee_percent }, min_trade: @min_trade }
}

fn read_holdings(file: cli.File, cash: Amount, max_weight: Limit?) -> HoldingsFile {
  text = read_text(file)
  holdings_file.parse(text, cash, max_weight) catch e { fail in_file(file, e) }
}

fn read_history(file: cli.File, held: Portfolio, allows_gaps: Bool) -> List<Period> {
  names = held.holdings.map(holding => holding.name[..])
  rows = history_file.read(file.path(), names) else read_plainly(file, names)
  history_checks.in_order(rows, names, allows_gaps) catch e { fail in_file(file, e) }
}

fn read_plainly(file: cli.File, names: [Str]) -> List<Period> {
  text = read_text(file)
  history_csv.parse_rows(text, names) catch e { fail in_file(file, e) }
}

fn read_text(file: cli.File) -> Text {
  io.read_text(file.path()) catch e { fail BadInput { message: "{e.unquoted()}" } }
}

fn in_file(file: cli.File, problem: BadInput) -> BadInput {
  BadInput { message: "{file.text()}: {problem.message}" }
}

fn Options.test_start(self, periods: [Period]) -> Date {
  @test_from else backtest.default_start(periods)
}

// Returns none if the history is too short to test on. But a date that was asked for has to work.
fn test_later(options: Options, held: Portfolio, limits: Limits, filled: Filled) -> Backtest? {
  tested = backtest.run(held, filled, options.test_start(filled.periods), options.terms(), limits)
  if tested is none and options.test_from is not none {
    fail BadInput {
      message: "--test-from needs {min_returns} periods before it, and {min_returns} from it on",
    }
  }

  tested
}

// Builds on the test's estimate, if there is one, and reuses its memory.
fn estimate_all(periods: [Period], take earlier: Covariance?) -> Covariance {
  match take earlier {
    some(estimate) => estimate.extend(periods)
    none => covariance.estimate(periods)
  }
}

// Going by way of the earlier periods makes this the report's estimate, to the last bit.
fn estimate_afresh(options: Options, periods: [Period]) -> Covariance {
  estimate_all(periods, backtest.earlier_estimate(periods, options.test_start(periods)))
}

fn run(options: Options) -> Text {
  HoldingsFile { held, max_weights } =
    read_holdings(options.holdings, options.cash, options.max_weight)
  limits = Limits { max_weights, max_sales: options.max_sales }
  filled = gaps.fill(read_history(options.returns, held, options.fill_gaps))
  export = options.csv else return full_report(options, held, limits, filled)

  estimate = estimate_afresh(options, filled.periods)
  match export {
    :trades => exports.trade_rows(choosing.choose(held, estimate, options.terms(), limits).trades)
    :covariance => exports.covariance_rows(held, estimate)
  }
}

type Section = estimate | bets | risk_now | trades | risk_after | later_data

fn full_report(options: Options, held: Portfolio, limits: Limits, filled: Filled) -> Text {
  periods = filled.periods
  per_year = history.periods_per_year(periods)
  tested = test_later(options, held, limits, filled)
  later_data = report.later_data(tested, per_year)
  earlier = match take tested {
    some(found) => some(take found.decision.covariance)
    none => none
  }

  // The test fills gaps with other averages, so with any, its estimate can't be built on.
  estimate = if filled.counts.is_empty() {
    estimate_all(periods, earlier)
  } else {
    estimate_afresh(options, periods)
  }

  proposed = choosing.choose(held, estimate, options.terms(), limits)
  sections = parallel.map(Section.all, section => match section {
    :estimate => some(report.estimate(held, filled, estimate))
    :bets => report.largest_bets(proposed.held, estimate, proposed.risk_before)
    :risk_now => report.contributions(
      "Risk now",
      proposed.held,
      proposed.hedges,
      limits,
      estimate,
      proposed.risk_before,
      per_year,
    )
    :trades => report.proposed_trades(proposed, held, options.terms(), limits)
    :risk_after => proposed.trades.map(list => {
      title = "Risk after the trades"
      report.contributions(
        title,
        list.after(),
        proposed.hedges,
        limits,
        estimate,
        proposed.risk_after,
        per_year,
      )
    })
    :later_data => later_data
  })

  sections.filter_map(section => section).join("\n")
}

fn main() -> u8 {
  cores.use_huge_pages()
  options = cli.read<Options>("balancer") catch e { return cli.report(e) }
  output = run(options) catch e {
    return io.report(2, "balancer: {system.unquoted_line(e.message)}")
  }

  io.with_stdout(print => print(output)) catch e {
    return io.report(3, "balancer: the output is incomplete: {e}")
  }

  0
}
