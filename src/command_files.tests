// Which files the command accepts, and how it refuses the others.
import random
import server/scenarios { run_command }
import ./command {
  example_holdings, example_options, example_report, example_returns, holdings_of, limits_returns,
  printing, refusal, run_example, run_on, small_returns, trade_list, with_tool,
}

test "a mistake names its file, and nothing is printed" with scenarios {
  with_tool(() => {
    expect run_command("nowhere example-returns") == refusal("nowhere: no such file or folder")
    expect run_on(example_holdings, small_returns)
      == refusal("returns: there's no column for Family Software")
    expect run_on(holdings_of(["A,1,free,1,1,"]), small_returns) == refusal(
      "holdings: line 2: the price must be from 0.0001 to a billion, with up to 6 places"
    )
  })
}

test "a newer holding with two returns is refused" with scenarios {
  holdings = holdings_of(["Class A,100,50,1,1,no", "Class B,100,50,1,1,no"])
  returns = """
    date,Class A,Class B
    2026-09-30,0.012,
    2026-10-31,-0.031,
    2026-11-30,0.052,0.051
    2026-12-31,0.008,0.009
    """
  with_tool(() => {
    expect run_on(holdings, returns) == refusal("returns: Class B needs at least 3 returns")
  })
}

// The first has five years of months and then a year of days. The second skips three weeks of days.
const mixed_returns: [u8] = embed "../test/data/mixed-returns.csv"
const suspended_returns: [u8] = embed "../test/data/suspended-returns.csv"

const shares_and_bonds = holdings_of(["Shares,3000,100,100,1,no", "Bonds,1000,100,100,1,no"])

test "a file that goes from months to days is refused, even for CSV" with scenarios {
  options = each("", "--csv trades", "--csv covariance")
  with_tool(() => {
    expect run_on(shares_and_bonds, mixed_returns, options) == refusal(
      "returns: the dates aren't evenly spaced: 10 periods take 306 days from 2021-02-28 to "
        + "2021-12-31, but 14 days from 2025-12-31 to 2026-01-14"
    )
  })
}

test "a few weeks without trading don't make daily returns uneven" with scenarios {
  with_tool(() => {
    expect run_on(shares_and_bonds, suspended_returns, "--csv trades")
      == trade_list(["Shares,-1700,100,-170000.00,0.00", "Bonds,1700,100,170000.00,0.00"])
  })
}

// Returns the file with these headings after its own, and these cells after each row's.
fn with_columns(file: [u8], headings: Str, cells: Str) -> Text {
  lines = file.utf8_lossy().lines().map(line => Text(line))
  "{lines[0]},{headings}\n{lines[1..].map(line => "{line},{cells}\n").join("")}"
}

test "a misspelled maximum is refused, with its heading as it's written" with scenarios {
  (heading, options) =
    (each("maximum", "max %", "max_weight", "Weight Max"), each("", "--csv trades --max-weight 50"))
  with_tool(() => {
    expect run_on(with_columns(example_holdings, heading, "10"), example_returns, options)
      == refusal(
        "holdings: the column \"{heading}\" should be called max, if it has maximum weights"
      )
  })
}

test "a repeated column that isn't held doesn't change the report" with scenarios {
  returns = with_columns(example_returns, "Old,Old", "0.01,0.02")
  with_tool(() => {
    expect run_on(example_holdings, returns, example_options) == printing(example_report)
  })
}

test "in either file, a repeated column is refused only if it's used, and then by name"
    with scenarios {
  holdings = """
    name,quantity,price,lot,target,locked,max
    Shares,5000,100,500,1,no,
    Property,3000,100,500,1,no,
    Bonds,1000,100,500,1,no,30
    Gold,1000,100,500,1,no,
    """
  with_notes = with_columns(holdings, "max drawdown,note,note", "1,a,b")
  with_old = with_columns(limits_returns, "Old,Old", "0.01,0.02")
  with_bonds = with_columns(with_old, "Bonds", "0.03")
  with_tool(() => {
    expect run_on(with_notes, with_old, "--csv trades") == trade_list([
      "Shares,-3000,100,-300000.00,0.00",
      "Property,-500,100,-50000.00,0.00",
      "Bonds,2000,100,200000.00,0.00",
      "Gold,1500,100,150000.00,0.00",
    ])
    expect run_on(holdings, with_bonds, "--csv trades")
      == refusal("returns: there are two columns for Bonds")
    expect run_on(with_columns(holdings, "Price", "99"), with_bonds, "--csv trades")
      == refusal("holdings: there are two columns for price: \"price\" and \"Price\"")
  })
}

test "a column that's used can't repeat, even with the same cells" with scenarios {
  holdings = holdings_of(["A,1000,100,500,1,no", "B,2000,100,500,1,no"])
  with_tool(() => {
    expect run_on(with_columns(holdings, "Price", "100"), small_returns, "--csv trades")
      == refusal("holdings: there are two columns for price: \"price\" and \"Price\"")
  })
}

// Neither file uses these. A comma or a line break in quotes takes the plain reader.
const unused_headings: List<Str> = ["Old", "old", " Old", "", "date", "\"a,b\"", "\"two\nlines\""]
const unused_cells: List<Str> = ["", "0.01", "-7", "0.123456789012", "n/a", "\"a,b\""]

// Adds a few columns, anywhere after the first.
fn with_unused_columns(file: [u8], edit rng: random.Rng) -> Text {
  text = file.utf8_lossy()
  var rows = text.lines().map(line => line.split(',').list())
  for _ in 0..rng.below(6) {
    (at, kinds) = (1 + rng.below(rows[0].size), 1 + rng.below(unused_cells.size))
    rows[0].insert(at, unused_headings[rng.below(unused_headings.size)])
    for edit row in rows[1..] { row.insert(at, unused_cells[rng.below(kinds)]) }
  }

  rows.map(row => "{row.join(",")}\n").join("")
}

test "columns that aren't used never change the output" (seed: u16) with scenarios {
  var rng = random.new(seed)
  (holdings, returns) = (
    with_unused_columns(example_holdings, edit rng),
    with_unused_columns(example_returns, edit rng),
  )
  options = each("", "--csv covariance")
  with_tool(() => {
    expect run_on(holdings, returns, options) == run_example(options)
  })
}
