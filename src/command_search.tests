// What the command proposes when the balanced list is poor.
import server/scenarios
import ./backtest
import ./balancing
import ./command {
  example_holdings, example_returns, holdings_of, line_of, output_of, run_on, trade_list, with_tool,
}
import ./holdings_file
import ./samples
import ./trades { Fees, Terms }

// Returns the distances in a report, before and after any trades.
fn distances(shown: Str) -> List<F64> {
  shown.lines()
    .filter_map(line => (try line.cut_text("Distance from the targets: ").1).cut(' ').0.to_float())
}

// Returns the example's two files with one more holding. `cell` takes a row's number and its last
// return.
fn example_with(holding: Str, cell: fn(Int, Str) -> Text) -> (Text, Text) {
  text = example_returns.utf8_lossy()
  var returns = ""
  for at, line in text.lines() {
    last = line.cut_last(',').1 else never
    returns += "{line},{if at == 0 { Text(holding.cut(',').0) } else { cell(at, last) }}\n"
  }

  ("{example_holdings.utf8_lossy()}{holding}\n", returns)
}

test "beside a large locked stake, the list doesn't sell nearly everything for no gain"
    with scenarios {
  holdings = example_holdings.utf8_lossy().replace(",20000,", ",1129000,")
  with_tool(() => {
    shown = output_of(run_on(holdings, example_returns))
    [now, after] = distances(shown) else never
    expect now == 50.65 and after < 14.0
    expect not shown.contains("(hedge)")
  })
}

const large_stake_returns: [u8] = embed "../test/data/large-stake-returns.csv"
const stuck_stake_returns: [u8] = embed "../test/data/stuck-stake-returns.csv"

const large_stake = holdings_of([
  "Family Stake,20000,100,1,,yes",
  "Shares,3500,100,500,1,no",
  "Property,2000,100,500,1,no",
  "Bonds,1500,100,500,1,no",
  "Gold,500,100,500,1,no",
])

test "beside a large stake, the closest list replaces a poor balanced one" with scenarios {
  with_tool(() => {
    expect run_on(large_stake, large_stake_returns, "--csv trades") == trade_list([
      "Shares,-3000,100,-300000.00,0.00",
      "Property,-1000,100,-100000.00,0.00",
      "Bonds,4500,100,450000.00,0.00",
      "Gold,-500,100,-50000.00,0.00",
    ])
  })
}

test "a search without limits pays its fees from the cash" with scenarios {
  options = "--csv trades --cash 1000 --fee 25 --fee-percent 0.1"
  with_tool(() => {
    expect run_on(large_stake, large_stake_returns, options) == trade_list([
      "Shares,-3000,100,-300000.00,325.00",
      "Property,-1000,100,-100000.00,125.00",
      "Bonds,4500,100,450000.00,475.00",
      "Gold,-500,100,-50000.00,75.00",
    ])
  })
}

test "beside a large stake, the closest list is found when the balanced one is empty"
    with scenarios {
  holdings = holdings_of([
    "Family Stake,10000,100,1,,yes",
    "Shares,2000,100,500,1,no",
    "Property,2000,100,500,1,no",
    "Bonds,500,100,500,1,no",
    "Gold,1000,100,500,1,no",
  ])
  with_tool(() => {
    expect run_on(holdings, stuck_stake_returns, "--csv trades") == trade_list([
      "Shares,-1500,100,-150000.00,0.00",
      "Property,-1500,100,-150000.00,0.00",
      "Bonds,4000,100,400000.00,0.00",
      "Gold,-1000,100,-100000.00,0.00",
    ])
  })
}

test "a deposit whose rate changed once doesn't spoil the list, even in the test on later data"
    with scenarios {
  (holdings, returns) = example_with("Deposit,100000,1,1,4,no", (row, _) => {
    if row <= 48 { "0.0030" } else { "0.0031" }
  })

  with_tool(() => {
    shown = output_of(run_on(holdings, returns))
    [now, after] = distances(shown) else never
    expect now == 46.97 and after < 5.0

    actual = line_of(shown, "Actual distance")
    [unchanged, traded] = actual.words().filter_map(word => word.to_float()) else never
    expect traded < unchanged / 2.0
  })
}

const changed_rate_returns: [u8] = embed "../test/data/changed-rate-returns.csv"

test "a limit that the searched list keeps doesn't bring the poor balanced one back"
    with scenarios {
  holdings = holdings_of([
    "Family Stake,2000,100,1,,yes",
    "Shares,3000,100,500,1,no",
    "Property,0,100,500,3,no",
    "Bonds,1000,100,500,3,no",
    "Deposit,0,100,500,1,no",
  ])
  options = "--csv trades {each("", "--max-sales 60")}"
  with_tool(() => {
    expect run_on(holdings, changed_rate_returns, options) == trade_list([
      "Shares,-2500,100,-250000.00,0.00",
      "Property,1500,100,150000.00,0.00",
      "Bonds,1000,100,100000.00,0.00",
    ])
  })
}

test "an allowance that's too small to sell a building still goes where it helps most"
    with scenarios {
  (holdings, returns) = example_with("Building,1,4000000,1,10,no", (_, energy) => Text(energy))
  options = "--max-sales {each(15, 40)}"
  with_tool(() => {
    [now, after] = distances(output_of(run_on(holdings, returns, options))) else never
    expect now == 59.63 and after < 52.0
  })
}

const building_returns: [u8] = embed "../test/data/building-returns.csv"

test "an allowance that can't sell a building goes where it helps most among coarse lots"
    with scenarios {
  unheld = "Bonds Gold Utilities Health Energy Banks Retail Metals Media Transport Telecom"
  held = ["Building,1,500000,1,1,no", "Shares,1500,100,500,1,no", "Property,500,100,500,1,no"]
  holdings = holdings_of(held) + unheld.words().map(name => "{name},0,100,500,1,no\n").join("")
  with_tool(() => {
    expect run_on(holdings, building_returns, "--csv trades --max-sales 20")
      == trade_list(["Shares,-1000,100,-100000.00,0.00", "Property,1000,100,100000.00,0.00"])
  })
}

// A fuzzer found these, and they once sent the solver's search to a level of 0.
const extreme_holdings: [u8] = embed "../test/data/extreme-holdings.csv"
const extreme_returns: [u8] = embed "../test/data/extreme-returns.csv"

test "volatilities that are fourteen powers of ten apart still get a report" with scenarios {
  with_tool(() => {
    shown = output_of(run_on(extreme_holdings, extreme_returns, "--fee-percent 50"))

    // Whether the mix counts as exact turns on the last bit of the returns, but the trades don't.
    expect shown.contains("Sell H2 9,909 ") and shown.contains("Buy H1 132,120 ")
  })

  // Those are the search's, since the solver's own gain far less.
  held = holdings_file.parse(extreme_holdings.utf8_lossy(), 0).held
  periods =
    samples.parse_history(extreme_returns.utf8_lossy(), held.holdings.map(one => one.name[..]))
  earlier = backtest.earlier_estimate(periods, backtest.default_start(periods)) else never
  estimate = earlier.extend(periods)
  list =
    balancing.balanced_list(held, estimate, Terms { fees: Fees { percent: 50 } }).trades else never
  expect list.trades[1..4].map(trade => trade.quantity) == [107_157_298_000, -964_100, -964_300]
}
