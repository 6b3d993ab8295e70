// The command's report, its CSV and its options. Its other topics are in the command_*.tests.
import server/scenarios
import ./command {
  example_options, example_report, holdings_of, output_of, printing, run_example, run_on,
  small_returns, trade_list, with_tool,
}

test "the example's report is the one that's shown with it" with scenarios {
  with_tool(() => {
    expect run_example(example_options) == printing(example_report)
  })
}

test "twice the volatility carries four times the risk" with scenarios {
  holdings = holdings_of(["A,100,10,1,1,", "B,100,10,1,1,", "C,50,10,1,1,"])
  with_tool(() => {
    shown = output_of(run_on(holdings, small_returns))
    expect shown.contains(
      "\nA 1,000.00 40.00% 72 80.00% 50.00%\nB 1,000.00 40.00% 18 20.00% 50.00%\n"
    )
    expect shown.contains("\nC 500.00 20.00% 0 0.00% -\n")
    expect shown.contains("C has returns that never vary")
  })
}

test "the trades and the cash are listed to the cent" with scenarios {
  holdings = holdings_of(["B,150,10,10,1,", "A,150,10.005,10,1,"])
  with_tool(() => {
    shown = output_of(run_on(holdings, small_returns, "--cash 5 --fee 1 --fee-percent 0.1"))
    expect shown.contains("\nSell A 5 50 10.005 500.25 1.50\nBuy B 5 50 10.00 500.00 1.50\n")
    expect shown.contains(
      "\nCash before 5.00\n+ Sales 500.25\n- Purchases 500.00\n- Fees 3.00\n= Cash after 2.25\n"
    )
  })
}

test "with no trades that help, the report says so" with scenarios {
  (holdings, options) = each(
    (holdings_of(["A,100,10,1,1,", "B,200,10,1,1,"]), ""),
    (holdings_of(["A,150,10,150,1,", "B,150,10,150,1,"]), ""),
    (holdings_of(["A,150,10,1,1,", "B,150,10,1,1,"]), "--min-trade 5000"),
    (holdings_of(["A,150,10,1,1,yes", "B,150,10,1,1,yes"]), "--cash 1000"),
    (holdings_of(["A,0,10,1,1,", "B,0,10,1,1,"]), ""),
    (holdings_of(["C,5,10,1,1,"]), "--cash 1000"),
  )
  with_tool(() => {
    shown = output_of(run_on(holdings, small_returns, options))
    expect shown.contains("== Trades ==\nNone.") and not shown.contains("Risk after")
  })
}

const four_months = """
  date,Shares,Bonds
  2026-09-30,0.0200,0.0100
  2026-10-31,-0.0200,0.0100
  2026-11-30,0.0200,-0.0100
  2026-12-31,-0.0200,-0.0100
  """
const balanced_report: [u8] = embed "../test/data/balanced-report.txt"

test "a balanced portfolio keeps its cash, and four months are too few for a test" with scenarios {
  holdings = holdings_of(["Shares,1000,100,500,1,no", "Bonds,2000,100,500,1,no"])
  with_tool(() => {
    expect run_on(holdings, four_months, "--cash 60000") == printing(balanced_report)
  })
}

test "the trades and the covariances can be printed as CSV" with scenarios {
  holdings = holdings_of(["A,150,10,10,1,", "B,150,10,10,1,"])
  with_tool(() => {
    expect run_on(holdings, small_returns, "--cash 2 --fee 1 --csv trades")
      == trade_list(["A,-50,10,-500.00,1.00", "B,50,10,500.00,1.00"])
    expect run_on(holdings_of(["A,1,1,1,1,"]), small_returns, "--csv trades") == trade_list([])

    shown = output_of(run_on(holdings, small_returns, "--csv covariance"))
    rows = shown.lines().map(line => line.split(',').map(cell => Text(cell)))
    expect rows.size == 3 and rows[0] == ["name", "A", "B"] and rows[2][0] == "B"
    expect (rows[2][2].to_float() else 0.0).is_near(0.0004 / 3.0, 1e-12)
  })
}

// The rows come newest first, and one name needs quotes.
const quoted_name_returns: [u8] = embed "../test/data/quoted-name-returns.csv"

test "the CSV of trades quotes a name with a comma, and keeps a price's five places"
    with scenarios {
  holdings = """
    Locked,Target,Name,Lot,Price,Quantity
    no,0,Old Fund,500,99.12345,2120
    no,1,"Smith, Jones & Co",500,100.00501,2500
    no,2,Bonds,500,98.5,1000
    no,1,Gold,500,99.75,0
    """
  options = "--csv trades --cash 1500 --fee 9.95 --fee-percent 0.05"
  with_tool(() => {
    expect run_on(holdings, quoted_name_returns, options) == trade_list([
      "Old Fund,-2000,99.12345,-198246.90,109.07",
      "\"Smith, Jones & Co\",-1500,100.00501,-150007.52,84.95",
      "Bonds,2500,98.5,246250.00,133.08",
      "Gold,1000,99.75,99750.00,59.83",
    ])
  })
}

test "cash can't be negative, or have a fraction of a cent" with scenarios {
  with_tool(() => {
    expect run_example("--cash -1").exit_code == 2
    expect run_example("--cash 0.001").exit_code == 2
  })
}

test "an option can reach its limit, but not pass it" with scenarios {
  (option, limit) = each(
    ("--fee-percent", "50"),
    ("--max-weight", "100"),
    ("--max-sales", "100"),
    ("--fee", "10000000000000"),
    ("--min-trade", "10000000000000"),
  )
  with_tool(() => {
    expect run_example("{option} {limit}").exit_code == 0
    expect run_example("{option} {limit}.01").exit_code == 2
  })
}
