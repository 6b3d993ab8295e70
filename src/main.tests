// These tests run the real main on a simulated machine.
import server/scenarios { CommandResult, run_command, write_file }

const example_holdings: [u8] = embed "../example/holdings.csv"
const example_returns: [u8] = embed "../example/returns.csv"
const example_report: [u8] = embed "../example/report.txt"

const header = "name,quantity,price,lot,target,locked\n"

// A and B are unrelated, and A is twice as volatile. C never varies.
const small_returns = """
  date,A,B,C
  2026-01-31,0.02,0.01,0.001
  2026-02-28,-0.02,0.01,0.001
  2026-03-31,0.02,-0.01,0.001
  2026-04-30,-0.02,-0.01,0.001
  """

fn with_tool(scene: fn()) {
  scenarios.run(
    main,
    autostart: false,
    files: [("holdings", example_holdings), ("returns", example_returns), ("small", small_returns)],
    scene,
  )
}

// Returns the report on these holdings and the small returns, with each run of spaces made one.
fn small_report(holdings: Str, options: Str = "") -> Text {
  write_file("mine", "{header}{holdings}")
  ran = run_command("mine small {options}")
  expect ran.exit_code == 0 and ran.stderr == ""
  ran.stdout.lines().map(line => line.words().list().join(" ")).join("\n")
}

test "the example's report is the one that's shown with it" with scenarios {
  with_tool(() => {
    expect run_command("holdings returns --cash 25000 --fee 9.95 --fee-percent 0.05")
      == CommandResult { stdout: example_report.utf8_lossy() }
  })
}

test "twice the volatility carries four times the risk" with scenarios {
  with_tool(() => {
    shown = small_report("A,100,10,1,1,\nB,100,10,1,1,\nC,50,10,1,1,\n")
    expect shown.contains(
      "\nA 1,000.00 40.00% 72 80.00% 50.00%\nB 1,000.00 40.00% 18 20.00% 50.00%\n"
    )
    expect shown.contains("\nC 500.00 20.00% 0 0.00% -\n")
    expect shown.contains("C has returns that never vary")
  })
}

test "the trades and the cash are listed to the cent" with scenarios {
  with_tool(() => {
    shown =
      small_report("B,150,10,10,1,\nA,150,10.005,10,1,\n", "--cash 5 --fee 1 --fee-percent 0.1")
    expect shown.contains("\nSell A 5 50 10.005 500.25 1.50\nBuy B 5 50 10.00 500.00 1.50\n")
    expect shown.contains(
      "\nCash before 5.00\n+ Sales 500.25\n- Purchases 500.00\n- Fees 3.00\n= Cash after 2.25\n"
    )
  })
}

test "with no trades that help, the report says so" with scenarios {
  (holdings, options) = each(
    ("A,100,10,1,1,\nB,200,10,1,1,\n", ""),
    ("A,150,10,150,1,\nB,150,10,150,1,\n", ""),
    ("A,150,10,1,1,\nB,150,10,1,1,\n", "--min-trade 5000"),
    ("A,150,10,1,1,yes\nB,150,10,1,1,yes\n", "--cash 1000"),
    ("A,0,10,1,1,\nB,0,10,1,1,\n", ""),
    ("C,5,10,1,1,\n", "--cash 1000"),
  )
  with_tool(() => {
    shown = small_report(holdings, options)
    expect shown.contains("== Trades ==\nNone.") and not shown.contains("Risk after")
  })
}

test "the test starts where it's asked to, or is skipped if the history is too short"
    with scenarios {
  with_tool(() => {
    shown = run_command("holdings returns --test-from 2020-01-31").stdout
    expect shown.contains("as the 12 periods from 2019-01-31 to 2019-12-31 suggest")
    expect shown.contains("through the 84 periods from 2020-01-31 to 2026-12-31")
    expect shown.contains("to measure before the test: 1 holding.")
    expect small_report("A,1,1,1,1,\n").contains("Skipped, since the history is too short")
    for date in ["1900-01-01", "2019-03-31", "2026-11-01", "9999-01-01"] {
      expect run_command("holdings returns --test-from {date}")
        == refusal("--test-from needs 3 periods before it, and 3 from it on")
    }
  })
}

// Returns the example's returns, with these cells in every row from 2025 on.
fn with_future(cell: Str) -> Text {
  example_returns.utf8_lossy()
    .lines()
    .map(line => {
      date = line.cut(',').0
      if "2025" <= date < "3000" { "{date}{",{cell}".repeat(12)}\n" } else { "{line}\n" }
    })
    .join("")
}

fn test_line(label: Str) -> Text {
  shown = run_command("holdings returns --cash 25000 --fee 9.95").stdout
  line = shown.lines().first_where(line => line.starts_with(label)) else panic("it's in the test")
  line.words().list().join(" ")
}

test "later returns don't reach the forecast, however they're written and read" with scenarios {
  cell = each("0.01", "-1", "1e6", "0.0123456789012", `"0.25"`)
  with_tool(() => {
    (forecast, gain) = (test_line("Forecast"), test_line("Return,"))
    write_file("returns", with_future(cell))
    expect test_line("Forecast") == forecast and test_line("Return,") != gain
  })
}

test "the trades and the covariances can be printed as CSV" with scenarios {
  with_tool(() => {
    holdings = "A,150,10,10,1,\nB,150,10,10,1,\n"
    expect small_report(holdings, "--cash 2 --fee 1 --csv trades")
      == "name,quantity,price,amount,fee\nA,-50,10,-500.00,1.00\nB,50,10,500.00,1.00"
    expect small_report("A,1,1,1,1,\n", "--csv trades") == "name,quantity,price,amount,fee"

    shown = small_report(holdings, "--csv covariance")
    rows = shown.lines().map(line => line.split(',').map(cell => Text(cell)))
    expect rows.size == 3 and rows[0] == ["name", "A", "B"] and rows[2][0] == "B"
    expect (rows[2][2].to_float() else 0.0).is_near(0.0004 / 3.0, 1e-12)
  })
}

fn refusal(message: Str) -> CommandResult {
  CommandResult { exit_code: 2, stderr: "balancer: {message}\n" }
}

test "cash can't be negative, or have a fraction of a cent" with scenarios {
  with_tool(() => {
    expect run_command("holdings returns --cash -1").exit_code == 2
    expect run_command("holdings returns --cash 0.001").exit_code == 2
  })
}

test "an option can reach its limit, but not pass it" with scenarios {
  (option, limit) = each(
    ("--fee-percent", "50"),
    ("--max-weight", "100"),
    ("--max-sales", "100"),
    ("--fee", "10000000000000"),
    ("--min-trade", "10000000000000"),
  )
  with_tool(() => {
    expect run_command("holdings returns {option} {limit}").exit_code == 0
    expect run_command("holdings returns {option} {limit}.01").exit_code == 2
  })
}

fn run_on(holdings: [Str], returns: [u8], options: Str) -> CommandResult {
  write_file("mine", "{header}{holdings.join("\n")}\n")
  write_file("returns", returns)
  run_command("mine returns {options}")
}

fn trade_list(trades: [Str]) -> CommandResult {
  CommandResult { stdout: "name,quantity,price,amount,fee\n{trades.join("\n")}\n" }
}

// Returns the distances in a report, before and after any trades.
fn distances(options: Str) -> List<F64> {
  run_command(options).stdout
    .lines()
    .filter_map(line => (try line.cut_text("Distance from the targets: ").1).cut(' ').0.to_float())
}

// The rows come newest first, and one name needs quotes.
const quoted_name_returns: [u8] = embed "../test/data/quoted-name-returns.csv"

test "the CSV of trades quotes a name with a comma, and keeps a price's five places"
    with scenarios {
  holdings = """
    Locked,Target,Name,Lot,Price,Quantity
    no,0,Old Fund,500,99.12345,2120
    no,1,"Smith, Jones & Co",500,100.00501,2500
    no,2,Bonds,500,98.5,1000
    no,1,Gold,500,99.75,0
    """
  with_tool(() => {
    write_file("mine", holdings)
    write_file("returns", quoted_name_returns)
    expect run_command("mine returns --csv trades --cash 1500 --fee 9.95 --fee-percent 0.05")
      == trade_list([
        "Old Fund,-2000,99.12345,-198246.90,109.07",
        "\"Smith, Jones & Co\",-1500,100.00501,-150007.52,84.95",
        "Bonds,2500,98.5,246250.00,133.08",
        "Gold,1000,99.75,99750.00,59.83",
      ])
  })
}

const locked_target_returns: [u8] = embed "../test/data/locked-target-returns.csv"
const locked_target_report: [u8] = embed "../test/data/locked-target-report.txt"

test "a report with a locked target is tested from the date given, if that leaves three periods"
    with scenarios {
  holdings = [
    "Family Stake,1500,100,1,1,yes",
    "Shares,5000,100,500,1,no",
    "Bonds,1500,100,500,1,no",
    "Gold,500,100,500,1,no",
  ]
  with_tool(() => {
    expect run_on(holdings, locked_target_returns, "--test-from 2026-01-01 --cash 200 --fee 20")
      == CommandResult { stdout: locked_target_report.utf8_lossy() }
    expect run_on(holdings, locked_target_returns, "--test-from 2026-11-01")
      == refusal("--test-from needs 3 periods before it, and 3 from it on")
  })
}

const four_months = """
  date,Shares,Bonds
  2026-09-30,0.0200,0.0100
  2026-10-31,-0.0200,0.0100
  2026-11-30,0.0200,-0.0100
  2026-12-31,-0.0200,-0.0100
  """
const balanced_report: [u8] = embed "../test/data/balanced-report.txt"

test "a balanced portfolio keeps its cash, and four months are too few for a test" with scenarios {
  holdings = ["Shares,1000,100,500,1,no", "Bonds,2000,100,500,1,no"]
  with_tool(() => {
    expect run_on(holdings, four_months, "--cash 60000")
      == CommandResult { stdout: balanced_report.utf8_lossy() }
  })
}
