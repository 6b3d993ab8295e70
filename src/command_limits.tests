// How the command trades and reports within maximum weights and a limit on sales.
import server/scenarios
import ./command {
  holdings_of, limits_returns, output_of, printing, refusal, run_example, run_on, small_returns,
  trade_list, with_tool,
}

const no_maximums: List<Str> = ["", "", "", ""]

// Takes the quantities and the maximums of Shares, Property, Bonds and Gold, in lots of 50,000.
fn four_holdings(quantities: [Int], maximums: [Str] = no_maximums) -> Text {
  var text = "name,quantity,price,lot,target,locked,max\n"
  for i, name in ["Shares", "Property", "Bonds", "Gold"] {
    text += "{name},{quantities[i]},100,500,1,no,{maximums[i]}\n"
  }

  text
}

test "a limit that isn't a percentage is refused, with its line or its option" with scenarios {
  (option, bad) = (each("--max-weight", "--max-sales"), each("100.5", "-1", "1.00001", "5%", "x"))
  with_tool(() => {
    expect run_on(four_holdings([5000, 3000, 1000, 1000], ["", "", bad, ""]), limits_returns)
      == refusal("holdings: line 4: the max must be blank, or from 0 to 100 with up to 4 places")

    ran = run_example("{option} {bad}")
    expect ran.exit_code == 2 and ran.stdout == "" and ran.stderr.lines()[0].contains(option)
  })
}

test "limits that the trades only just keep don't change them" with scenarios {
  quantities = [5000, 3000, 1000, 1000]
  limited = four_holdings(quantities, ["15", "20", "45", "20"])
  with_tool(() => {
    expected = run_on(four_holdings(quantities), limits_returns, "--csv trades")
    expect expected.stdout.contains("\nBonds,3500,")
    expect run_on(limited, limits_returns, "--csv trades --max-sales 45") == expected
  })
}

test "what one holding can't take under its maximum goes to the others" with scenarios {
  holdings = four_holdings([5000, 3000, 1000, 1000], ["", "", "30", ""])
  with_tool(() => {
    expect run_on(holdings, limits_returns, "--csv trades") == trade_list([
      "Shares,-3000,100,-300000.00,0.00",
      "Property,-500,100,-50000.00,0.00",
      "Bonds,2000,100,200000.00,0.00",
      "Gold,1500,100,150000.00,0.00",
    ])
  })
}

test "fees count toward the weights, and cash is left once all are full" with scenarios {
  holdings = four_holdings([7000, 1000, 1000, 1000], ["", "", "32.5", ""])
  with_tool(() => {
    expect run_on(holdings, limits_returns, "--csv trades --max-weight 20 --fee 10") == trade_list([
      "Shares,-5500,100,-550000.00,10.00",
      "Property,500,100,50000.00,10.00",
      "Bonds,2000,100,200000.00,10.00",
      "Gold,500,100,50000.00,10.00",
    ])
  })
}

test "a holding stays over if selling it down comes no closer, and other trades go ahead"
    with scenarios {
  holdings = four_holdings([1500, 2500, 4500, 1500], ["", "", "15", ""])
  with_tool(() => {
    expect run_on(holdings, limits_returns, "--csv trades")
      == trade_list(["Property,-500,100,-50000.00,0.00", "Gold,500,100,50000.00,0.00"])
  })
}

const both_limits_returns: [u8] = embed "../test/data/both-limits-returns.csv"

test "a holding stays over its maximum if the allowance can't sell it down" with scenarios {
  holdings = holdings_of([
    "Shares,5500,100,500,1,no",
    "Property,2000,100,500,1,no",
    "Bonds,500,100,500,1,no",
    "Gold,2000,100,500,1,no",
  ])
  with_tool(() => {
    expect run_on(holdings, both_limits_returns, "--csv trades --max-weight 30 --max-sales 20")
      == trade_list([
        "Shares,-2000,100,-200000.00,0.00",
        "Property,1000,100,100000.00,0.00",
        "Gold,1000,100,100000.00,0.00",
      ])
  })
}

test "the allowance for sales goes where it helps most" with scenarios {
  holdings = four_holdings([4000, 4500, 1000, 500])
  with_tool(() => {
    expect run_on(holdings, limits_returns, "--csv trades --max-sales 10") == trade_list([
      "Shares,-500,100,-50000.00,0.00",
      "Property,-500,100,-50000.00,0.00",
      "Gold,1000,100,100000.00,0.00",
    ])
  })
}

test "a limit of 0 on sales only invests the cash" with scenarios {
  holdings = four_holdings([3000, 3500, 1500, 1000])
  with_tool(() => {
    expect run_on(holdings, limits_returns, "--csv trades --max-sales 0 --cash 100000")
      == trade_list(["Gold,1000,100,100000.00,0.00"])
  })
}

const smallest_trade_returns: [u8] = embed "../test/data/smallest-trade-returns.csv"

test "a search within a limit on sales makes no trade below the smallest" with scenarios {
  holdings = holdings_of([
    "Shares,4000,100,500,1,no",
    "Property,4000,100,500,1,no",
    "Bonds,1500,100,500,1,no",
    "Gold,500,100,500,1,no",
  ])
  options = "--csv trades --max-sales 20 --min-trade 100000"
  with_tool(() => {
    expect run_on(holdings, smallest_trade_returns, options)
      == trade_list(["Shares,-2000,100,-200000.00,0.00", "Gold,2000,100,200000.00,0.00"])
  })
}

test "the test on later data keeps the same limits" with scenarios {
  (maximums, option) =
    each((no_maximums, "--max-sales 0"), (["50", "50", "", ""], "--max-weight 0"))
  with_tool(() => {
    shown = run_on(four_holdings([5000, 5000, 0, 0], maximums), limits_returns, option).stdout
    expect shown.contains("== Trades ==\nNone.")
    expect shown.contains("No trades would have been proposed.")
  })
}

test "the tables gain a column only if some holding has a maximum" with scenarios {
  holdings = holdings_of(["A,100,10,1,1,", "B,100,10,1,1,"])
  with_tool(() => {
    expect not output_of(run_on(holdings, small_returns, "--max-sales 50")).contains("Max")

    shown = output_of(run_on(holdings, small_returns, "--max-weight 99.125"))
    expect shown.count(" Share Target Max\n") == 2 and shown.count(" 50.00% 99.13%\n") == 4
    expect not shown.contains("Sales are") and not shown.contains("above its maximum")
  })
}

test "with no trades, the sales and all that's over are still listed last" with scenarios {
  holdings = holdings_of(["C,300,10,1,1,", "A,100,10,1,1,yes", "B,200,10,1,1,"])
  empty = holdings_of(["A,0,10,1,1,"])
  with_tool(() => {
    shown = output_of(run_on(holdings, small_returns, "--max-weight 16.6666 --max-sales 0"))
    expect shown.contains("""
      around that holding.
      Sales are 0.00% of the portfolio, and the limit is 0.00%.
      C is at 50.00%, above its maximum of 16.67%.
      A is at 16.67%, above its maximum of 16.67%.
      B is at 33.33%, above its maximum of 16.67%.

      == Test
      """)
    expect output_of(run_on(empty, small_returns, "--max-weight 0 --max-sales 5"))
      .contains("targets.\nSales are 0.00% of the portfolio, and the limit is 5.00%.\n\n")
  })
}

const limits_report: [u8] = embed "../test/data/limits-report.txt"

test "the report shows both limits, and a locked holding that stays over" with scenarios {
  holdings = """
    name,quantity,price,lot,target,locked,max
    Family Stake,3000,100,100,,yes,25
    Shares,2000,100,500,1,no,
    Property,1500,100,500,1,no,
    Bonds,3500,100,500,1,no,30
    Gold,0,100,500,1,no,
    """
  with_tool(() => {
    expect run_on(holdings, limits_returns, "--max-sales 12.5") == printing(limits_report)
  })
}
