// These tests go through the plain reader and the checks together, from a file's text.
import random
import ./history_csv
import ./samples { day, parse_history }

const valid = "date,A,B\n2026-01-31,0.1,0.2\n2026-02-28,0,0\n2026-03-31,-1,1e-2\n"

fn problem(text: Str, allows_gaps: Bool = false) -> Text {
  _ = parse_history(text, ["A", "B"], allows_gaps) catch e { return e.message }
  "no problem"
}

test "periods come oldest first, with returns in the portfolio's order" {
  periods = parse_history(
    "\u{feff}Day, B ,Other,\"A, Inc\"\r\n2026-03-31,5,x,6\r\n\r\n2026-01-31, 1 ,,2\r\n2026-02-28,3,,\"4\"",
    ["A, Inc", "B"],
  )

  expect periods.map(period => "{period.date}") == ["2026-01-31", "2026-02-28", "2026-03-31"]
  expect periods.map(period => period.returns.list()) == [[2.0, 1.0], [4.0, 3.0], [6.0, 5.0]]
}

test "a history may start late, and rows before any has started are dropped" {
  periods = parse_history("{valid}2025-12-31,0.5,\n2025-11-30,,\n", ["A", "B"])
  expect periods.size == 4 and periods[0].returns.list() == [0.5, none]
  expect (count_returns(periods, 0), count_returns(periods, 1)) == (4, 3)
}

test "a bad row is refused" {
  (row, start) = each(
    ("2026-04-31,0,0", "line 5: the first cell must be a date"),
    ("2026-04-30,0,-1.5", "line 5: B needs a return"),
    ("2026-04-30,1%,0", "line 5: A needs a return"),
    ("2026-04-30,nan,0", "line 5: A needs a return"),
    ("2026-04-30,1e300,0", "line 5: A needs a return"),
    ("2026-04-30,0,", "B has no return on 2026-04-30"),
    ("2026-02-01,,0", "A has no return on 2026-02-01"),
    ("2026-04-30,0", "line 5: "),
    ("2026-04-30,0,0,0", "line 5: "),
    ("2026-04-30,0,\"0", "line 5: "),
    ("2026-01-31,0,0", "2026-01-31 is listed twice"),
  )
  expect problem("{valid}{row}\n").starts_with(start)
}

test "a return may be from -1 to a million" {
  expect history_csv.parse_return("-1") == -1.0 and history_csv.parse_return("1000000") == 1e6
  expect history_csv.parse_return(each("-1.000001", "1000000.001")) is none
}

test problem {
  ""                           => "there's no column for A"
  "A,B\n"                      => "there's no column for A"
  "date,A,B, B\n"              => "there are two columns for B"
  "date,A,B\n2026-01-31,0,0\n" => "A needs at least 3 returns"
  valid                        => "no problem"
}

test "month ends come about twelve times a year" {
  expect (periods_per_year(parse_history(valid, ["A"])) - 12.0).abs() < 0.5
}

// The rows come newest first, and the oldest is long before any history starts.
fn problem_with_days(days: [Int]) -> Text {
  rows = days.reversed().map(number => "{day(number)},0,0\n")
  problem("date,A,B\n{rows.join("")}{day(-900)},,\n")
}

test "dates are refused just if they're uneven, and the first worst stretches are named" (
  seed: u16,
) {
  var rng = random.new(seed)
  var days: List<Int> = [0]
  for _ in 0..2 + rng.below(2) {
    gap = [1, 2, 3, 7, 30][rng.below(5)]
    for _ in 0..1 + rng.below(14) { days.push(days[days.size - 1] + gap + rng.below(4) / 3) }
  }

  counts = List.filled_by(max(days.size - 10, 0), at => days[at + 10] - days[at])
  (most, least) = (counts.max() else 0, counts.min() else 0)
  if F64(most) <= 2.5 * F64(least) {
    expect problem_with_days(days) == "no problem"
    return
  }

  [long, short] = [most, least].map(count => {
    first = days[counts.find(count) else never]
    "{count} days from {day(first)} to {day(first + count)}"
  }) else never

  expect problem_with_days(days)
    == "the dates aren't evenly spaced: 10 periods take {long}, but {short}"
}

test "exactly 2.5 times as long passes, and so do any eleven rows" {
  (count, last, passes) = each((11, 26, true), (11, 27, false), (10, 5000, true))
  expect (problem_with_days(List.filled_by(count, at => at) + [last]) == "no problem") == passes
}

// Each letter is a day's cell, with x for a return and . for a blank. The file has the newest row
// first, and B's column before A's. Its last column isn't held, and is nearly all gaps.
fn with_cells(a: Str, b: Str) -> Text {
  rows = List.filled_by(a.size, at => {
    cells = [b[at], a[at]].map(letter => if letter == 'x' { "0.1" } else { "" })
    "{day(at)},{cells.join(",")},{if at == 0 { "0.1" } else { "" }}\n"
  })

  "date,B,A,Other\n{rows.reversed().join("")}"
}

fn too_many(name: Str, gaps: Int, rows: Int) -> Text {
  "{name} has gaps in {gaps} of its {rows} rows, and at most a tenth can be filled"
}

test "gaps may be a tenth of the rows from a holding's first return on" {
  (a, b, expected) = each(
    ("xxxxxxxxxxxxxxxxxxxx", "x.xxxxxxxxxxxxxxxxx.", "no problem"),
    ("xxxxxxxxxxxxxxxxxxxx", ".x.xxxxxxxxxxxxxxxx.", too_many("B", 2, 19)),
    ("xxxxxxxxxxxxxxxxxx..", "xxxxxxxxxxxxxxxxxx..", "no problem"),
    ("xxxxxxxxxxxxxxxxx...", "x.....xxxxxxxxxxxxxx", too_many("A", 3, 20)),
    ("xxxxxxxxxxxxxxxxx.xx", "..........xxxxxxxx.x", "no problem"),
    ("xxxxxxxxxxxxxxxxx.xx", "...........xxxxxxx.x", too_many("B", 1, 9)),
    ("xxxxxxxxxxxxxxxxx.xx", ".................xxx", "no problem"),
    ("xxxxxxxxxxxxxxxxx.xx", "..................xx", "B needs at least 3 returns"),
    ("xxxxxxxxxxxxxxxxx.xx", "....................", "B needs at least 3 returns"),
  )
  expect problem(with_cells(a, b), allows_gaps: true) == expected
}

test "a row of gaps stays, wherever it is, and rows before any history still go" {
  at = each(1..10)
  cells = "..{"x".repeat(at)}.{"x".repeat(9 - at)}"
  periods = parse_history(with_cells(cells, cells), ["A", "B"], allows_gaps: true)
  expect Span.of(periods) == Span { count: 10, first: day(2), last: day(11) }
  expect extents(periods) == [Extent { start: 0, gaps: 1 }, Extent { start: 0, gaps: 1 }]
}
