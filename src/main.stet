// The command: reads its two files, and prints a report. It writes no files.
import cli
import cores
import io
import system
import time { Date }
import ./analysis { Inputs }
import ./backtest
import ./exports
import ./gaps
import ./history { Period, min_returns }
import ./history_checks
import ./history_csv
import ./history_file
import ./holdings_file { HoldingsFile }
import ./input { BadInput }
import ./limits { Limits }
import ./money { Amount }
import ./portfolio { Limit, Portfolio }
import ./report
import ./trades { FeePercent, Fees, Terms }

// Shows where a portfolio's risk comes from, and proposes trades toward your targets for it.
data Options {
  holdings: cli.File,  // a CSV file of name, quantity, price, lot, target, locked and perhaps max
  returns: cli.File,  // a CSV file with a column of dates, and one of returns for each holding
  cash: Amount = 0,  // cash that's free to invest
  fee: Amount = 0,  // the fixed fee for each trade
  fee_percent: FeePercent = 0,  // a further fee, as a percentage of each trade
  min_trade: Amount = 0,  // skip trades below this, as well as those below 20 fixed fees
  max_weight: Limit?,  // the most that a holding may be of the portfolio, unless it has its own max
  max_sales: Limit?,  // the most that may be sold, as a percentage of the portfolio
  fill_gaps: Bool,  // count a blank after a holding's first return as its average return
  test_from: Date?,  // where the test on later data starts (the last quarter by default)
  csv: Export?,  // print only this, as CSV
}

type Export = trades | covariance

Options is cli.Cli {
  holdings as "HOLDINGS",
  returns as "RETURNS",
  cash as "--cash AMOUNT",
  fee as "--fee AMOUNT",
  fee_percent as "--fee-percent PERCENT",
  min_trade as "--min-trade AMOUNT",
  max_weight as "--max-weight PERCENT",
  max_sales as "--max-sales PERCENT",
  fill_gaps as "--fill-gaps",
  test_from as "--test-from DATE",
  csv as "--csv"
}

fn read_inputs(options: Options) -> Inputs {
  HoldingsFile { held, max_weights } =
    read_holdings(options.holdings, options.cash, options.max_weight)
  filled = gaps.fill(read_history(options.returns, held, options.fill_gaps))
  Inputs {
    held,
    limits: Limits { max_weights, max_sales: options.max_sales },
    terms: Terms {
      fees: Fees { fixed: options.fee, percent: options.fee_percent },
      min_trade: options.min_trade,
    },
    test_start: options.test_from else backtest.default_start(filled.periods),
    filled,
  }
}

fn read_holdings(file: cli.File, cash: Amount, max_weight: Limit?) -> HoldingsFile {
  text = read_text(file)
  holdings_file.parse(text, cash, max_weight) catch e { fail in_file(file, e) }
}

fn read_history(file: cli.File, held: Portfolio, allows_gaps: Bool) -> List<Period> {
  names = held.holdings.map(holding => holding.name[..])
  rows = history_file.read(file.path(), names) else read_plainly(file, names)
  history_checks.in_order(rows, names, allows_gaps) catch e { fail in_file(file, e) }
}

fn read_plainly(file: cli.File, names: [Str]) -> List<Period> {
  text = read_text(file)
  history_csv.parse_rows(text, names) catch e { fail in_file(file, e) }
}

fn read_text(file: cli.File) -> Text {
  io.read_text(file.path()) catch e { fail BadInput { message: "{e.unquoted()}" } }
}

fn in_file(file: cli.File, problem: BadInput) -> BadInput {
  BadInput { message: "{file.text()}: {problem.message}" }
}

// A history that's too short just isn't tested on. But a date that was asked for has to work.
fn check_test_from(test_from: Date?, periods: [Period]) {
  if test_from is some(start) and not backtest.can_run(periods, start) {
    fail BadInput {
      message: "--test-from needs {min_returns} periods before it, and {min_returns} from it on",
    }
  }
}

fn run(options: Options) -> Text {
  inputs = read_inputs(options)
  match options.csv {
    some(:trades) => exports.trade_rows(inputs.choose(inputs.estimate()).trades)
    some(:covariance) => exports.covariance_rows(inputs.held, inputs.estimate())
    none => {
      check_test_from(options.test_from, inputs.filled.periods)
      report.full(inputs, inputs.analyze())
    }
  }
}

fn main() -> u8 {
  cores.use_huge_pages()
  options = cli.read<Options>("balancer") catch e { return cli.report(e) }
  output = run(options) catch e {
    return io.report(2, "balancer: {system.unquoted_line(e.message)}")
  }

  io.with_stdout(print => print(output)) catch e {
    return io.report(3, "balancer: the output is incomplete: {e}")
  }

  0
}
