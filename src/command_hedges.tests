// Which hedges the command leaves as they are, and what it says of them.
import server/scenarios
import ./command { holdings_of, output_of, printing, run_on, trade_list, with_tool }

// B mirrors A.
const hedged_returns = """
  date,A,B,C
  2026-01-31,0.02,-0.02,0.01
  2026-02-28,-0.02,0.02,0.01
  2026-03-31,0.02,-0.02,-0.01
  2026-04-30,-0.02,0.02,-0.01
  """

test "when a hedge can't carry its share, the report says so" with scenarios {
  holdings = holdings_of(["A,1000,10,1,,yes", "B,10,10,1,1,", "C,10,10,1,1,"])
  with_tool(() => {
    expect output_of(run_on(holdings, hedged_returns)).contains("No mix was found")
  })
}

// Bonds hedge the Family Stake strongly, and Gold hedges it weakly.
const stake_returns: [u8] = embed "../test/data/stake-returns.csv"
const stake_report: [u8] = embed "../test/data/stake-report.txt"

test "a hedge that's left as it is doesn't block the other trades" with scenarios {
  holdings = holdings_of([
    "Family Stake,40000,100,100,,yes",
    "Bonds,15000,100,500,1,no",
    "Shares,500,100,500,1,no",
    "Property,5500,100,500,1,no",
  ])
  with_tool(() => {
    expect run_on(holdings, stake_returns, "--csv trades")
      == trade_list(["Shares,1500,100,150000.00,0.00", "Property,-1500,100,-150000.00,0.00"])
    expect run_on(holdings, stake_returns) == printing(stake_report)
  })
}

test "a weaker hedge that can carry its share is still balanced" with scenarios {
  holdings = holdings_of([
    "Family Stake,10000,100,100,,yes",
    "Bonds,2000,100,500,1,no",
    "Shares,500,100,500,1,no",
    "Gold,11500,100,500,1,no",
  ])
  with_tool(() => {
    expect run_on(holdings, stake_returns, "--csv trades")
      == trade_list(["Shares,3500,100,350000.00,0.00", "Gold,-3500,100,-350000.00,0.00"])
  })
}

test "if the holdings with targets carry a negative risk, no target or distance is shown"
    with scenarios {
  holdings = holdings_of([
    "Family Stake,40000,100,100,,yes",
    "Bonds,15000,100,500,1,yes",
    "Shares,500,100,500,1,no",
  ])
  with_tool(() => {
    shown = output_of(run_on(holdings, stake_returns))
    expect shown.contains("% -\nBonds (locked) ") and shown.contains("% -\nCash ")
    expect shown.contains(" Distance from the targets: -.\n")
    expect shown.contains("\nActual distance from the targets -\nReturn")
  })
}

// Bonds hedge the Family Stake, and can carry their share only with nearly all the free money.
const thin_hedge_returns: [u8] = embed "../test/data/thin-hedge-returns.csv"

test "a hedge that can only just carry its share is left, if there'd be no trades otherwise"
    with scenarios {
  holdings = holdings_of([
    "Family Stake,19000,100,100,,yes",
    "Bonds,2000,100,500,1,no",
    "Shares,1000,100,500,1,no",
    "Property,7000,100,500,1,no",
  ])
  with_tool(() => {
    expect run_on(holdings, thin_hedge_returns, "--csv trades")
      == trade_list(["Shares,2500,100,250000.00,0.00", "Property,-2500,100,-250000.00,0.00"])
    expect run_on(holdings, thin_hedge_returns).stdout.count("\nBonds (hedge) ") == 2
  })
}
