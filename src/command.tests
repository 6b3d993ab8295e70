// Helpers that run the real main on a simulated machine, for main.tests and the command_*.tests.
import server/scenarios { CommandResult, run_command, write_file }
import ./main

pub const example_holdings: [u8] = embed "../example/holdings.csv"
pub const example_returns: [u8] = embed "../example/returns.csv"
pub const example_report: [u8] = embed "../example/report.txt"
pub const example_options = "--cash 25000 --fee 9.95 --fee-percent 0.05"

// A and B are unrelated, and A is twice as volatile. C never varies.
pub const small_returns = """
  date,A,B,C
  2026-01-31,0.02,0.01,0.001
  2026-02-28,-0.02,0.01,0.001
  2026-03-31,0.02,-0.01,0.001
  2026-04-30,-0.02,-0.01,0.001
  """

// Shares and Property are the most volatile, and Bonds the least. There's Gold too.
pub const limits_returns: [u8] = embed "../test/data/limits-returns.csv"

pub fn with_tool(scene: fn()) {
  files = [("example-holdings", example_holdings), ("example-returns", example_returns)]
  scenarios.run(main.main, autostart: false, files: files, scene)
}

pub fn run_example(options: Str = "") -> CommandResult {
  run_command("example-holdings example-returns {options}")
}

// A refusal calls these two files "holdings" and "returns".
pub fn run_on(holdings: [u8], returns: [u8], options: Str = "") -> CommandResult {
  write_file("holdings", holdings)
  write_file("returns", returns)
  run_command("holdings returns {options}")
}

// Returns a holdings file that has these rows.
pub fn holdings_of(rows: [Str]) -> Text {
  "name,quantity,price,lot,target,locked\n{lines_of(rows)}"
}

// Returns what `--csv trades` gives for these trades.
pub fn trade_list(trades: [Str]) -> CommandResult {
  CommandResult { stdout: "name,quantity,price,amount,fee\n{lines_of(trades)}" }
}

fn lines_of(rows: [Str]) -> Text { rows.map(row => "{row}\n").join("") }

pub fn printing(output: [u8]) -> CommandResult { CommandResult { stdout: output.utf8_lossy() } }

pub fn refusal(message: Str) -> CommandResult {
  CommandResult { exit_code: 2, stderr: "balancer: {message}\n" }
}

// Expects a run to have succeeded, and returns what it printed, with each run of spaces made one.
pub fn output_of(ran: CommandResult) -> Text {
  expect ran.exit_code == 0 and ran.stderr == ""
  ran.stdout.lines().map(line => line.words().list().join(" ")).join("\n")
}

// Returns the first line that starts with this label.
pub fn line_of(shown: Str, label: Str) -> Text {
  shown.lines().first_where(line => line.starts_with(label)) else panic("the report has that line")
}
