// These tests run the real main on a simulated machine.
import server/scenarios { CommandResult, run_command, write_file }
import ./balancing
import ./samples

const example_holdings: [u8] = embed "../example/holdings.csv"
const example_returns: [u8] = embed "../example/returns.csv"
const example_report: [u8] = embed "../example/report.txt"

const header = "name,quantity,price,lot,target,locked\n"

// A and B are unrelated, and A is twice as volatile. C never varies.
const small_returns = """
  date,A,B,C
  2026-01-31,0.02,0.01,0.001
  2026-02-28,-0.02,0.01,0.001
  2026-03-31,0.02,-0.01,0.001
  2026-04-30,-0.02,-0.01,0.001
  """

fn with_tool(scene: fn()) {
  scenarios.run(
    main,
    autostart: false,
    files: [("holdings", example_holdings), ("returns", example_returns), ("small", small_returns)],
    scene,
  )
}

// Returns the report on these holdings and the small returns, with each run of spaces made one.
fn small_report(holdings: Str, options: Str = "") -> Text {
  write_file("mine", "{header}{holdings}")
  ran = run_command("mine small {options}")
  expect ran.exit_code == 0 and ran.stderr == ""
  ran.stdout.lines().map(line => line.words().list().join(" ")).join("\n")
}

test "the example's report is the one that's shown with it" with scenarios {
  with_tool(() => {
    expect run_command("holdings returns --cash 25000 --fee 9.95 --fee-percent 0.05")
      == CommandResult { stdout: example_report.utf8_lossy() }
  })
}

test "twice the volatility carries four times the risk" with scenarios {
  with_tool(() => {
    shown = small_report("A,100,10,1,1,\nB,100,10,1,1,\nC,50,10,1,1,\n")
    expect shown.contains(
      "\nA 1,000.00 40.00% 72 80.00% 50.00%\nB 1,000.00 40.00% 18 20.00% 50.00%\n"
    )
    expect shown.contains("\nC 500.00 20.00% 0 0.00% -\n")
    expect shown.contains("C has returns that never vary")
  })
}

test "the trades and the cash are listed to the cent" with scenarios {
  with_tool(() => {
    shown =
      small_report("B,150,10,10,1,\nA,150,10.005,10,1,\n", "--cash 5 --fee 1 --fee-percent 0.1")
    expect shown.contains("\nSell A 5 50 10.005 500.25 1.50\nBuy B 5 50 10.00 500.00 1.50\n")
    expect shown.contains(
      "\nCash before 5.00\n+ Sales 500.25\n- Purchases 500.00\n- Fees 3.00\n= Cash after 2.25\n"
    )
  })
}

test "with no trades that help, the report says so" with scenarios {
  (holdings, options) = each(
    ("A,100,10,1,1,\nB,200,10,1,1,\n", ""),
    ("A,150,10,150,1,\nB,150,10,150,1,\n", ""),
    ("A,150,10,1,1,\nB,150,10,1,1,\n", "--min-trade 5000"),
    ("A,150,10,1,1,yes\nB,150,10,1,1,yes\n", "--cash 1000"),
    ("A,0,10,1,1,\nB,0,10,1,1,\n", ""),
    ("C,5,10,1,1,\n", "--cash 1000"),
  )
  with_tool(() => {
    shown = small_report(holdings, options)
    expect shown.contains("== Trades ==\nNone.") and not shown.contains("Risk after")
  })
}

test "the test starts where it's asked to, or is skipped if the history is too short"
    with scenarios {
  with_tool(() => {
    shown = run_command("holdings returns --test-from 2020-01-31").stdout
    expect shown.contains("as the 12 periods from 2019-01-31 to 2019-12-31 suggest")
    expect shown.contains("through the 84 periods from 2020-01-31 to 2026-12-31")
    expect shown.contains("to measure before the test: 1 holding.")
    expect small_report("A,1,1,1,1,\n").contains("Skipped, since the history is too short")
    for date in ["1900-01-01", "2019-03-31", "2026-11-01", "9999-01-01"] {
      expect run_command("holdings returns --test-from {date}")
        == refusal("--test-from needs 3 periods before it, and 3 from it on")
    }
  })
}

// Returns the example's returns, with these cells in every row from 2025 on.
fn with_future(cell: Str) -> Text {
  example_returns.utf8_lossy()
    .lines()
    .map(line => {
      date = line.cut(',').0
      if "2025" <= date < "3000" { "{date}{",{cell}".repeat(12)}\n" } else { "{line}\n" }
    })
    .join("")
}

fn test_line(label: Str) -> Text {
  shown = run_command("holdings returns --cash 25000 --fee 9.95").stdout
  line = shown.lines().first_where(line => line.starts_with(label)) else panic("it's in the test")
  line.words().list().join(" ")
}

test "later returns don't reach the forecast, however they're written and read" with scenarios {
  cell = each("0.01", "-1", "1e6", "0.0123456789012", `"0.25"`)
  with_tool(() => {
    (forecast, gain) = (test_line("Forecast"), test_line("Return,"))
    write_file("returns", with_future(cell))
    expect test_line("Forecast") == forecast and test_line("Return,") != gain
  })
}

test "the trades and the covariances can be printed as CSV" with scenarios {
  with_tool(() => {
    holdings = "A,150,10,10,1,\nB,150,10,10,1,\n"
    expect small_report(holdings, "--cash 2 --fee 1 --csv trades")
      == "name,quantity,price,amount,fee\nA,-50,10,-500.00,1.00\nB,50,10,500.00,1.00"
    expect small_report("A,1,1,1,1,\n", "--csv trades") == "name,quantity,price,amount,fee"

    shown = small_report(holdings, "--csv covariance")
    rows = shown.lines().map(line => line.split(',').map(cell => Text(cell)))
    expect rows.size == 3 and rows[0] == ["name", "A", "B"] and rows[2][0] == "B"
    expect (rows[2][2].to_float() else 0.0).is_near(0.0004 / 3.0, 1e-12)
  })
}

// A fuzzer found these, and they once sent the solver's search to a level of 0.
const extreme_holdings: [u8] = embed "../test/data/extreme-holdings.csv"
const extreme_returns: [u8] = embed "../test/data/extreme-returns.csv"

test "volatilities that are fourteen powers of ten apart still get a report" with scenarios {
  with_tool(() => {
    write_file("holdings", extreme_holdings)
    write_file("returns", extreme_returns)
    ran = run_command("holdings returns --fee-percent 50")

    // Whether the mix counts as exact turns on the last bit of the returns, but the trades don't.
    expect ran.exit_code == 0 and ran.stderr == ""
    for trade in ["Sell H2 9,909 ", "Buy H1 132,120 "] {
      expect ran.stdout.words().list().join(" ").contains(trade)
    }
  })

  // Those are the search's, since the solver's own gain far less.
  held = holdings_file.parse(extreme_holdings.utf8_lossy(), 0).held
  periods =
    samples.parse_history(extreme_returns.utf8_lossy(), held.holdings.map(one => one.name[..]))
  earlier = backtest.earlier_estimate(periods, backtest.default_start(periods)) else never
  estimate = earlier.extend(periods)
  list =
    balancing.balanced_list(held, estimate, Terms { fees: Fees { percent: 50 } }).trades else never
  expect list.trades[1..4].map(trade => trade.quantity) == [107_157_298_000, -964_100, -964_300]
}

// B mirrors A.
const hedged_returns = """
  date,A,B,C
  2026-01-31,0.02,-0.02,0.01
  2026-02-28,-0.02,0.02,0.01
  2026-03-31,0.02,-0.02,-0.01
  2026-04-30,-0.02,0.02,-0.01
  """

test "when a hedge can't carry its share, the report says so" with scenarios {
  with_tool(() => {
    write_file("small", hedged_returns)
    holdings = "A,1000,10,1,,yes\nB,10,10,1,1,\nC,10,10,1,1,\n"
    expect small_report(holdings).contains("No mix was found")
  })
}

fn refusal(message: Str) -> CommandResult {
  CommandResult { exit_code: 2, stderr: "balancer: {message}\n" }
}

test "cash can't be negative, or have a fraction of a cent" with scenarios {
  with_tool(() => {
    expect run_command("holdings returns --cash -1").exit_code == 2
    expect run_command("holdings returns --cash 0.001").exit_code == 2
  })
}

test "an option can reach its limit, but not pass it" with scenarios {
  (option, limit) = each(
    ("--fee-percent", "50"),
    ("--max-weight", "100"),
    ("--max-sales", "100"),
    ("--fee", "10000000000000"),
    ("--min-trade", "10000000000000"),
  )
  with_tool(() => {
    expect run_command("holdings returns {option} {limit}").exit_code == 0
    expect run_command("holdings returns {option} {limit}.01").exit_code == 2
  })
}

// Bonds hedge the Family Stake strongly, and Gold hedges it weakly.
const stake_returns: [u8] = embed "../test/data/stake-returns.csv"
const stake_report: [u8] = embed "../test/data/stake-report.txt"

fn run_with_stake(holdings: [Str], options: Str = "") -> CommandResult {
  write_file("mine", "{header}{holdings.join("\n")}\n")
  write_file("returns", stake_returns)
  run_command("mine returns {options}")
}

test "a hedge that's left as it is doesn't block the other trades" with scenarios {
  holdings = [
    "Family Stake,40000,100,100,,yes",
    "Bonds,15000,100,500,1,no",
    "Shares,500,100,500,1,no",
    "Property,5500,100,500,1,no",
  ]
  with_tool(() => {
    expect run_with_stake(holdings, "--csv trades").stdout.lines()[1..]
      == ["Shares,1500,100,150000.00,0.00", "Property,-1500,100,-150000.00,0.00"]
    expect run_with_stake(holdings) == CommandResult { stdout: stake_report.utf8_lossy() }
  })
}

test "a weaker hedge that can carry its share is still balanced" with scenarios {
  holdings = [
    "Family Stake,10000,100,100,,yes",
    "Bonds,2000,100,500,1,no",
    "Shares,500,100,500,1,no",
    "Gold,11500,100,500,1,no",
  ]
  with_tool(() => {
    expect run_with_stake(holdings, "--csv trades").stdout.lines()[1..]
      == ["Shares,3500,100,350000.00,0.00", "Gold,-3500,100,-350000.00,0.00"]
  })
}

test "if the holdings with targets carry a negative risk, no target or distance is shown"
    with scenarios {
  holdings = [
    "Family Stake,40000,100,100,,yes",
    "Bonds,15000,100,500,1,yes",
    "Shares,500,100,500,1,no",
  ]
  with_tool(() => {
    shown = run_with_stake(holdings).stdout.words().list().join(" ")
    expect shown.contains("% - Bonds (locked) ") and shown.contains("% - Cash ")
    expect shown.contains(" Distance from the targets: -. ")
    expect shown.contains(" Actual distance from the targets - Return")
  })
}

// Bonds hedge the Family Stake, and can carry their share only with nearly all the free money.
const thin_hedge_returns: [u8] = embed "../test/data/thin-hedge-returns.csv"

test "a hedge that can only just carry its share is left, if there'd be no trades otherwise"
    with scenarios {
  holdings = [
    "Family Stake,19000,100,100,,yes",
    "Bonds,2000,100,500,1,no",
    "Shares,1000,100,500,1,no",
    "Property,7000,100,500,1,no",
  ]
  with_tool(() => {
    write_file("mine", "{header}{holdings.join("\n")}\n")
    write_file("returns", thin_hedge_returns)
    expect run_command("mine returns --csv trades").stdout.lines()[1..]
      == ["Shares,2500,100,250000.00,0.00", "Property,-2500,100,-250000.00,0.00"]
    expect run_command("mine returns").stdout.count("\nBonds (hedge) ") == 2
  })
}

fn run_on(holdings: [Str], returns: [u8], options: Str) -> CommandResult {
  write_file("mine", "{header}{holdings.join("\n")}\n")
  write_file("returns", returns)
  run_command("mine returns {options}")
}

fn trade_list(trades: [Str]) -> CommandResult {
  CommandResult { stdout: "name,quantity,price,amount,fee\n{trades.join("\n")}\n" }
}

// Returns the distances in a report, before and after any trades.
fn distances(options: Str) -> List<F64> {
  run_command(options).stdout
    .lines()
    .filter_map(line => (try line.cut_text("Distance from the targets: ").1).cut(' ').0.to_float())
}

// Writes the example with one more holding. `cell` takes a row's number and its last return.
fn write_example_with(holding: Str, cell: fn(Int, Str) -> Text) {
  text = example_returns.utf8_lossy()
  var returns = ""
  for at, line in text.lines() {
    last = line.cut_last(',').1 else never
    returns += "{line},{if at == 0 { Text(holding.cut(',').0) } else { cell(at, last) }}\n"
  }

  write_file("holdings", "{example_holdings.utf8_lossy()}{holding}\n")
  write_file("returns", returns)
}

test "an allowance that's too small to sell a building still goes where it helps most"
    with scenarios {
  with_tool(() => {
    write_example_with("Building,1,4000000,1,10,no", (_, energy) => Text(energy))
    [now, after] = distances("holdings returns --max-sales {each(15, 40)}") else never
    expect now == 59.63 and after < 52.0
  })
}

const building_returns: [u8] = embed "../test/data/building-returns.csv"

test "and so it does if the others' lots are coarse too" with scenarios {
  unheld = "Bonds Gold Utilities Health Energy Banks Retail Metals Media Transport Telecom"
  holdings = "Building,1,500000,1,1,no\nShares,1500,100,500,1,no\nProperty,500,100,500,1,no"
  others = unheld.words().map(name => "{name},0,100,500,1,no").join("\n")
  with_tool(() => {
    expect run_on([holdings, others], building_returns, "--csv trades --max-sales 20")
      == trade_list(["Shares,-1000,100,-100000.00,0.00", "Property,1000,100,100000.00,0.00"])
  })
}

test "beside a large locked stake, the list doesn't sell nearly everything for no gain"
    with scenarios {
  with_tool(() => {
    write_file("holdings", example_holdings.utf8_lossy().replace(",20000,", ",1129000,"))
    [now, after] = distances("holdings returns") else never
    expect now == 50.65 and after < 14.0
    expect not run_command("holdings returns").stdout.contains("(hedge)")
  })
}

const large_stake_returns: [u8] = embed "../test/data/large-stake-returns.csv"
const stuck_stake_returns: [u8] = embed "../test/data/stuck-stake-returns.csv"

test "and it's the closest list, where the balanced weights give a poor one or none"
    with scenarios {
  with_tool(() => {
    var holdings: List<Str> = [
      "Family Stake,20000,100,1,,yes",
      "Shares,3500,100,500,1,no",
      "Property,2000,100,500,1,no",
      "Bonds,1500,100,500,1,no",
      "Gold,500,100,500,1,no",
    ]
    expect run_on(holdings, large_stake_returns, "--csv trades") == trade_list([
      "Shares,-3000,100,-300000.00,0.00",
      "Property,-1000,100,-100000.00,0.00",
      "Bonds,4500,100,450000.00,0.00",
      "Gold,-500,100,-50000.00,0.00",
    ])

    holdings = [
      "Family Stake,10000,100,1,,yes",
      "Shares,2000,100,500,1,no",
      "Property,2000,100,500,1,no",
      "Bonds,500,100,500,1,no",
      "Gold,1000,100,500,1,no",
    ]
    expect run_on(holdings, stuck_stake_returns, "--csv trades") == trade_list([
      "Shares,-1500,100,-150000.00,0.00",
      "Property,-1500,100,-150000.00,0.00",
      "Bonds,4000,100,400000.00,0.00",
      "Gold,-1000,100,-100000.00,0.00",
    ])
  })
}

test "nor does it for a deposit whose rate changed once, even in the test on later data"
    with scenarios {
  with_tool(() => {
    write_example_with("Deposit,100000,1,1,4,no", (row, _) => {
      if row <= 48 { "0.0030" } else { "0.0031" }
    })

    [now, after] = distances("holdings returns") else never
    expect now == 46.97 and after < 5.0

    shown = run_command("holdings returns").stdout
    actual = shown.lines().first_where(line => line.starts_with("Actual distance")) else never
    [unchanged, traded] = actual.words().filter_map(word => word.to_float()) else never
    expect traded < unchanged / 2.0
  })
}

const changed_rate_returns: [u8] = embed "../test/data/changed-rate-returns.csv"

test "and a limit that the closer list keeps doesn't bring the poor one back" with scenarios {
  holdings = [
    "Family Stake,2000,100,1,,yes",
    "Shares,3000,100,500,1,no",
    "Property,0,100,500,3,no",
    "Bonds,1000,100,500,3,no",
    "Deposit,0,100,500,1,no",
  ]
  with_tool(() => {
    expect run_on(holdings, changed_rate_returns, "--csv trades {each("", "--max-sales 60")}")
      == trade_list([
        "Shares,-2500,100,-250000.00,0.00",
        "Property,1500,100,150000.00,0.00",
        "Bonds,1000,100,100000.00,0.00",
      ])
  })
}

// The rows come newest first, and one name needs quotes.
const quoted_name_returns: [u8] = embed "../test/data/quoted-name-returns.csv"

test "the CSV of trades quotes a name with a comma, and keeps a price's five places"
    with scenarios {
  holdings = """
    Locked,Target,Name,Lot,Price,Quantity
    no,0,Old Fund,500,99.12345,2120
    no,1,"Smith, Jones & Co",500,100.00501,2500
    no,2,Bonds,500,98.5,1000
    no,1,Gold,500,99.75,0
    """
  with_tool(() => {
    write_file("mine", holdings)
    write_file("returns", quoted_name_returns)
    expect run_command("mine returns --csv trades --cash 1500 --fee 9.95 --fee-percent 0.05")
      == trade_list([
        "Old Fund,-2000,99.12345,-198246.90,109.07",
        "\"Smith, Jones & Co\",-1500,100.00501,-150007.52,84.95",
        "Bonds,2500,98.5,246250.00,133.08",
        "Gold,1000,99.75,99750.00,59.83",
      ])
  })
}

test "a search without limits pays its fees from the cash" with scenarios {
  holdings = [
    "Family Stake,20000,100,1,,yes",
    "Shares,3500,100,500,1,no",
    "Property,2000,100,500,1,no",
    "Bonds,1500,100,500,1,no",
    "Gold,500,100,500,1,no",
  ]
  options = "--csv trades --cash 1000 --fee 25 --fee-percent 0.1"
  with_tool(() => {
    expect run_on(holdings, large_stake_returns, options) == trade_list([
      "Shares,-3000,100,-300000.00,325.00",
      "Property,-1000,100,-100000.00,125.00",
      "Bonds,4500,100,450000.00,475.00",
      "Gold,-500,100,-50000.00,75.00",
    ])
  })
}

const locked_target_returns: [u8] = embed "../test/data/locked-target-returns.csv"
const locked_target_report: [u8] = embed "../test/data/locked-target-report.txt"

test "a report with a locked target is tested from the date given, if that leaves three periods"
    with scenarios {
  holdings = [
    "Family Stake,1500,100,1,1,yes",
    "Shares,5000,100,500,1,no",
    "Bonds,1500,100,500,1,no",
    "Gold,500,100,500,1,no",
  ]
  with_tool(() => {
    expect run_on(holdings, locked_target_returns, "--test-from 2026-01-01 --cash 200 --fee 20")
      == CommandResult { stdout: locked_target_report.utf8_lossy() }
    expect run_on(holdings, locked_target_returns, "--test-from 2026-11-01")
      == refusal("--test-from needs 3 periods before it, and 3 from it on")
  })
}

const four_months = """
  date,Shares,Bonds
  2026-09-30,0.0200,0.0100
  2026-10-31,-0.0200,0.0100
  2026-11-30,0.0200,-0.0100
  2026-12-31,-0.0200,-0.0100
  """
const balanced_report: [u8] = embed "../test/data/balanced-report.txt"

test "a balanced portfolio keeps its cash, and four months are too few for a test" with scenarios {
  holdings = ["Shares,1000,100,500,1,no", "Bonds,2000,100,500,1,no"]
  with_tool(() => {
    expect run_on(holdings, four_months, "--cash 60000")
      == CommandResult { stdout: balanced_report.utf8_lossy() }
  })
}
