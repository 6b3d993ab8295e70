// What the command makes of holdings that start late, or that move almost as one.
import server/scenarios
import ./backtest
import ./command {
  example_holdings, example_returns, holdings_of, output_of, run_example, run_on, trade_list,
  with_tool,
}
import ./exports
import ./gaps
import ./holdings_file
import ./samples
import ./trades { Terms }

test "the CSV has the report's estimate, to the last bit" with scenarios {
  held = holdings_file.parse(example_holdings.utf8_lossy(), 0).held
  periods =
    samples.parse_history(example_returns.utf8_lossy(), held.holdings.map(one => one.name[..]))
  (options, start) = each(("", 72), ("--test-from 2020-01-31", 12))
  tested = backtest.run(held, gaps.fill(periods), periods[start].date, Terms {})
    else panic("it's long enough")
  expected = exports.covariance_rows(held, tested.decision.covariance.extend(periods))
  with_tool(() => {
    expect run_example("--csv covariance {options}").stdout == expected
  })
}

// Class B copies Class A, Short A mirrors it and Newcomer is unrelated. Those three start late.
const newer_returns: [u8] = embed "../test/data/newer-returns.csv"

test "two share classes are one bet, though one has only 100 returns" with scenarios {
  holdings = holdings_of([
    "Class A,3000,100,1000,2,no",
    "Bonds,6000,100,1000,1,no",
    "Property,4000,100,1000,1,no",
    "Gold,2000,100,1000,1,no",
    "Class B,1000,100,1000,1,no",
  ])
  with_tool(() => {
    expect run_on(holdings, newer_returns, "--csv trades") == trade_list([
      "Bonds,-1000,100,-100000.00,0.00",
      "Property,-1000,100,-100000.00,0.00",
      "Gold,2000,100,200000.00,0.00",
    ])
    expect output_of(run_on(holdings, newer_returns)).contains("Share of risk\nClass A 2 ")
  })
}

test "a newer share class is sold when the older is locked" with scenarios {
  holdings = holdings_of([
    "Class A,8000,100,1000,,yes",
    "Bonds,6000,100,1000,1,no",
    "Property,3000,100,1000,1,no",
    "Gold,2000,100,1000,1,no",
    "Class B,6000,100,1000,1,no",
  ])
  with_tool(() => {
    expect run_on(holdings, newer_returns, "--csv trades") == trade_list([
      "Property,1000,100,100000.00,0.00",
      "Gold,4000,100,400000.00,0.00",
      "Class B,-5000,100,-500000.00,0.00",
    ])
  })
}

test "a newer holding that mirrors an older one is a hedge" with scenarios {
  holdings = holdings_of([
    "Class A,1000,100,1000,1,no",
    "Bonds,1000,100,1000,1,no",
    "Property,1000,100,1000,1,no",
    "Gold,1000,100,1000,1,no",
    "Short A,3000,100,1000,1,no",
  ])
  with_tool(() => {
    expect run_on(holdings, newer_returns, "--csv trades")
      == trade_list(["Class A,1000,100,100000.00,0.00", "Short A,-1000,100,-100000.00,0.00"])
  })
}

test "a newer holding that's unrelated stays so" with scenarios {
  holdings = holdings_of([
    "Class A,5000,100,1000,2,no",
    "Bonds,1000,100,1000,1,no",
    "Property,1000,100,1000,2,no",
    "Gold,2000,100,1000,1,no",
    "Newcomer,1000,100,1000,2,no",
  ])
  with_tool(() => {
    expect run_on(holdings, newer_returns, "--csv trades") == trade_list([
      "Class A,-3000,100,-300000.00,0.00",
      "Bonds,1000,100,100000.00,0.00",
      "Property,1000,100,100000.00,0.00",
      "Newcomer,1000,100,100000.00,0.00",
    ])
  })
}

test "late columns that aren't held change nothing" with scenarios {
  holdings = holdings_of([
    "Class A,9000,41.20,1,1,no",
    "Bonds,2500,98.75,10,1,no",
    "Property,4000,23.10,100,2,no",
    "Gold,300,187.40,1,1,no",
  ])
  with_tool(() => {
    expect run_on(holdings, newer_returns, "--csv trades --cash 25000 --fee 9.95") == trade_list([
      "Class A,-6062,41.2,-249754.40,9.95",
      "Bonds,-50,98.75,-4937.50,9.95",
      "Property,5900,23.1,136290.00,9.95",
      "Gold,765,187.4,143361.00,9.95",
    ])
  })
}

// Class B copies Class A, among 28 others that share only a market, for 120 months or for 36.
const twins_returns: [u8] = embed "../test/data/twins-returns.csv"
const twins_short_returns: [u8] = embed "../test/data/twins-short-returns.csv"

// Adds the shares from `first` on, of which none is held.
fn holdings_with_shares(rows: [Str], first: Int) -> Text {
  shares = List.filled_by(28 - first, at => "Share {first + at},0,100,100,,yes\n")
  holdings_of(rows) + shares.join("")
}

test "twins are one bet, though nothing else stands out" with scenarios {
  returns = each(twins_returns, twins_short_returns)
  holdings = holdings_with_shares(
    ["Class A,30000,100,100,,yes", "Class B,2000,100,1000,1,no", "Utility,2000,100,1000,1,no"],
    1,
  )
  with_tool(() => {
    expect run_on(holdings, returns, "--csv trades")
      == trade_list(["Class B,-1000,100,-100000.00,0.00", "Utility,1000,100,100000.00,0.00"])
    expect output_of(run_on(holdings, returns)).contains("Share of risk\nClass A 2 ")
  })
}

test "with only one of two twins held, the trades are from the steadied estimate" with scenarios {
  holdings = holdings_with_shares(
    ["Class A,4000,100,100,1,no", "Utility,1000,100,100,2,no", "Share 1,1000,100,100,1,no"],
    2,
  )
  with_tool(() => {
    expect run_on(holdings, twins_returns, "--csv trades") == trade_list([
      "Class A,-2300,100,-230000.00,0.00",
      "Utility,1600,100,160000.00,0.00",
      "Share 1,700,100,70000.00,0.00",
    ])
  })
}
