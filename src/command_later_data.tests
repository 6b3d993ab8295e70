// The command's test on later data.
import server/scenarios
import ./command {
  example_holdings, example_returns, holdings_of, line_of, output_of, printing, refusal,
  run_example, run_on, small_returns, with_tool,
}

test "the test starts where it's asked to, or is skipped if the history is too short"
    with scenarios {
  with_tool(() => {
    shown = run_example("--test-from 2020-01-31").stdout
    expect shown.contains("as the 12 periods from 2019-01-31 to 2019-12-31 suggest")
    expect shown.contains("through the 84 periods from 2020-01-31 to 2026-12-31")
    expect shown.contains("to measure before the test: 1 holding.")
    expect output_of(run_on(holdings_of(["A,1,1,1,1,"]), small_returns))
      .contains("Skipped, since the history is too short")
    for date in ["1900-01-01", "2019-03-31", "2026-11-01", "9999-01-01"] {
      expect run_example("--test-from {date}")
        == refusal("--test-from needs 3 periods before it, and 3 from it on")
    }
  })
}

const locked_target_returns: [u8] = embed "../test/data/locked-target-returns.csv"
const locked_target_report: [u8] = embed "../test/data/locked-target-report.txt"

test "a report with a locked target is tested from the date given, if that leaves three periods"
    with scenarios {
  holdings = holdings_of([
    "Family Stake,1500,100,1,1,yes",
    "Shares,5000,100,500,1,no",
    "Bonds,1500,100,500,1,no",
    "Gold,500,100,500,1,no",
  ])
  with_tool(() => {
    expect run_on(holdings, locked_target_returns, "--test-from 2026-01-01 --cash 200 --fee 20")
      == printing(locked_target_report)
    expect run_on(holdings, locked_target_returns, "--test-from 2026-11-01")
      == refusal("--test-from needs 3 periods before it, and 3 from it on")
  })
}

// Returns the example's returns, with these cells in every row from 2025 on.
fn with_future(cell: Str) -> Text {
  example_returns.utf8_lossy()
    .lines()
    .map(line => {
      date = line.cut(',').0
      if "2025" <= date < "3000" { "{date}{",{cell}".repeat(12)}\n" } else { "{line}\n" }
    })
    .join("")
}

test "later returns don't reach the forecast, however they're written and read" with scenarios {
  cell = each("0.01", "-1", "1e6", "0.0123456789012", `"0.25"`)
  with_tool(() => {
    one = output_of(run_example("--cash 25000 --fee 9.95"))
    other = output_of(run_on(example_holdings, with_future(cell), "--cash 25000 --fee 9.95"))
    expect line_of(one, "Forecast") == line_of(other, "Forecast")
    expect line_of(one, "Return,") != line_of(other, "Return,")
  })
}
