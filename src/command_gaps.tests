// What the command does with gaps in the returns.
import math
import server/scenarios
import ./command {
  holdings_of, line_of, output_of, printing, refusal, run_example, run_on, trade_list, with_tool,
}

// Credit Fund has 2 gaps in 20 rows.
const gaps_returns: [u8] = embed "../test/data/gaps-returns.csv"

// So has New Fund, which starts late. The rows come newest first, and one is all blank.
const late_gaps_returns: [u8] = embed "../test/data/late-gaps-returns.csv"

// Shares and Bonds have gaps. Sold Fund, which isn't held, stops halfway.
const sold_fund_returns: [u8] = embed "../test/data/sold-fund-returns.csv"

test "gaps are filled only if that's asked for" with scenarios {
  holdings = holdings_of(["Shares,7000,100,100,1,no", "Credit Fund,3000,100,100,1,no"])
  with_tool(() => {
    expect run_on(holdings, gaps_returns, "--fill-gaps --csv trades")
      == trade_list(["Shares,-4000,100,-400000.00,0.00", "Credit Fund,4000,100,400000.00,0.00"])
    expect run_on(holdings, gaps_returns, "--csv trades") == refusal(
      "returns: Credit Fund has no return on 2025-11-30: "
        + "use --fill-gaps to count it as the holding's average return"
    )
  })
}

test "a holding that starts late may have 2 gaps in 20 rows, but not in 19" with scenarios {
  holdings = holdings_of(["Shares,8000,100,250,1,no", "New Fund,2000,100,250,1,no"])
  lines = late_gaps_returns.utf8_lossy().replace("0.0407,-0.0026", "0.0407,").lines()
  shorter = "{lines[0]}\n{lines[1..].reversed().join("\n")}\n"
  with_tool(() => {
    expect run_on(holdings, late_gaps_returns, "--fill-gaps --csv trades")
      == trade_list(["Shares,-5250,100,-525000.00,0.00", "New Fund,5250,100,525000.00,0.00"])
    expect run_on(holdings, shorter, "--fill-gaps --csv trades") == refusal(
      "returns: New Fund has gaps in 2 of its 19 rows, and at most a tenth can be filled"
    )
  })
}

const three_holdings =
  holdings_of(["Shares,6000,100,500,1,no", "Property,3000,100,500,1,no", "Bonds,1000,100,500,1,no"])

test "gaps are filled under limits and by either reader, but not in a column that isn't held"
    with scenarios {
  // A comma in a quoted cell takes the plain reader.
  returns = sold_fund_returns.utf8_lossy().replace(",-0.0156\n", each(",-0.0156\n", ",\"a,b\"\n"))
  with_tool(() => {
    expect run_on(three_holdings, returns, "--fill-gaps --csv trades --max-weight 45")
      == trade_list(["Shares,-3500,100,-350000.00,0.00", "Bonds,3500,100,350000.00,0.00"])
  })
}

test "without gaps, --fill-gaps changes nothing" with scenarios {
  options =
    each("", "--csv trades", "--csv covariance", "--max-weight 15", "--test-from 1900-01-01")
  with_tool(() => {
    expect run_example("--fill-gaps {options}") == run_example(options)
  })
}

test "later returns don't reach the forecast by way of an earlier gap" with scenarios {
  returns = sold_fund_returns.utf8_lossy()
  changed = returns.replace("2026-12-31,0.0271", "2026-12-31,5")
  with_tool(() => {
    one = output_of(run_on(three_holdings, returns, "--fill-gaps"))
    other = output_of(run_on(three_holdings, changed, "--fill-gaps"))
    expect line_of(one, "Forecast") == line_of(other, "Forecast")
    expect line_of(one, "Return,") != line_of(other, "Return,")
  })
}

// Returns the file with each gap's average written in, to its last digit.
fn typed_in(returns: Str) -> Text {
  rows = returns.lines().map(line => line.split(',').list())
  rows
    .map(row => {
      cells = List.filled_by(row.size, column => {
        known = rows.filter_map(other => other[column].to_float())
        if row[column].is_empty() {
          "{math.sum(known) / F64(known.size)}"
        } else {
          Text(row[column])
        }
      })

      "{cells.join(",")}\n"
    })
    .join("")
}

test "apart from the test, a filled file gives what typing in its averages would" with scenarios {
  returns = sold_fund_returns.utf8_lossy()
  options = "{each("", "--csv trades", "--csv covariance")} {each("", "--test-from 2024-07-01")}"
  with_tool(() => {
    ran = run_on(three_holdings, returns, "--fill-gaps {options}")
    typed = run_on(three_holdings, typed_in(returns), options)
    expect ran.exit_code == 0

    counted = "\nGaps filled with average returns: 6, the most in Bonds (4).\n\n== Largest"
    expected = typed.stdout.replace("\n\n== Largest", counted)
    expect ran.stdout.cut_text("== Test").0 == expected.cut_text("== Test").0
  })
}

// Deposit has one gap and Savings two, and neither varies.
const deposits_returns: [u8] = embed "../test/data/deposits-returns.csv"
const deposits_report: [u8] = embed "../test/data/deposits-report.txt"

test "steady deposits stay out of the balance, and the report counts their gaps" with scenarios {
  holdings = holdings_of([
    "Shares,6000,100,500,1,no",
    "Bonds,2000,100,500,1,no",
    "Deposit,1000,100,500,1,no",
    "Savings,1000,100,500,1,no",
  ])
  with_tool(() => {
    expect run_on(holdings, deposits_returns, "--fill-gaps") == printing(deposits_report)
  })
}

test "of holdings with as many gaps, the report names the first in the holdings file"
    with scenarios {
  (first, second) = each(("Deposit", "Savings"), ("Savings", "Deposit"))
  holdings =
    holdings_of(["Shares,10,100,1,1,no", "{first},10,100,1,1,no", "{second},10,100,1,1,no"])
  returns = deposits_returns.utf8_lossy().replace("0.0223,0.0030", "0.0223,")
  with_tool(() => {
    expect run_on(holdings, returns, "--fill-gaps").stdout
      .contains("\nGaps filled with average returns: 4, the most in {first} (2).\n\n== Largest")
  })
}
