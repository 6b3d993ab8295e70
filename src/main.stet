// The command: reads its two files, and prints a report. It writes no files.
import cli
import io
import system
import ./covariance
import ./history { Period }
import ./input { BadInput }
import ./money { Amount }
import ./portfolio { Portfolio }
import ./report

// Shows where a portfolio's risk comes from.
data Options {
  holdings: cli.File,  // a CSV file with the columns name, quantity, price, lot, target and locked
  returns: cli.File,  // a CSV file with a column of dates, and a column of returns for each holding
  cash: Amount = 0,  // cash that's free to invest
}

Options is cli.Cli {
  holdings as "HOLDINGS", returns as "RETURNS", cash as "--cash AMOUNT"
}

fn read_portfolio(file: cli.File, cash: Amount) -> Portfolio {
  text = io.read_text(file.path()) catch e { fail BadInput { message: "{e.unquoted()}" } }
  portfolio.parse(text, cash) catch e { fail in_file(file, e) }
}

fn read_history(file: cli.File, held: Portfolio) -> List<Period> {
  text = io.read_text(file.path()) catch e { fail BadInput { message: "{e.unquoted()}" } }
  names = held.holdings.map(holding => holding.name[..])
  history.parse(text, names) catch e { fail in_file(file, e) }
}

fn in_file(file: cli.File, problem: BadInput) -> BadInput {
  BadInput { message: "{file.text()}: {problem.message}" }
}

fn run(options: Options) -> Text {
  held = read_portfolio(options.holdings, options.cash)
  periods = read_history(options.returns, held)
  estimate = covariance.estimate(periods)
  per_year = history.periods_per_year(periods)
  [
    report.estimate(held, periods, estimate),
    report.contributions("Risk now", held, estimate, per_year),
  ].join("\n")
}

fn main() -> u8 {
  options = cli.read<Options>("balancer") catch e { return cli.report(e) }
  output = run(options) catch e {
    return io.report(2, "balancer: {system.unquoted_line(e.message)}")
  }

  io.with_stdout(print => print(output)) catch e {
    return io.report(3, "balancer: the output is incomplete: {e}")
  }

  0
}
