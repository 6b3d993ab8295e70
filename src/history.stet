// The holdings' past returns.
import csv
import parallel
import time { Date }
import ./input { BadInput }
import ./returns { Returns }
import ./symmetric { lanes }

// A return of -1 is a total loss. The upper limit keeps sums of squares far from overflow.
const max_return = 1e6

// Fewer returns than this say nothing about how two holdings move together.
pub const min_returns = 3

// The dates' spacing is judged over this many periods, so that weekends and holidays even out.
const stretch = 10

// Where gaps are allowed, a history needs this many rows for each.
const rows_per_gap = 10

// The returns of the period that ends on `date`, one for each holding, in the portfolio's order.
// A holding has none until its history starts. A blank after that is a gap, and has to be filled
// before anything is worked out from the periods.
pub data Period { date: Date, returns: Returns }

// Reads a table with a row for each date and a column for each holding, and returns its periods,
// oldest first. Columns that aren't in `names` are ignored.
pub fn parse(text: Str, names: [Str], allows_gaps: Bool = false) -> List<Period> {
  in_order(parse_rows(text, names), names, allows_gaps)
}

pub fn parse_rows(text: Str, names: [Str]) -> List<Period> {
  var periods = List<Period>()
  {
    var reader = csv.reader(text, ',')
    headings = input.read_headings(edit reader)
    columns = find_columns(headings, names)
    while reader.next() {
      if reader.row.size != headings.size {
        fail csv.ParseError { line: reader.line, kind: :wrong_cell_count }
      }

      periods.push(parse_period(reader.row, reader.line, columns))
    }
  } catch csv.ParseError(e) {
    fail input.at_line(e.line, "{e.kind.message()}")
  }

  periods
}

// No ten periods take more than 2.5 times as long as any other ten.
spec fn is_evenly_spaced(periods: [Period]) -> Bool {
  every a in 10..periods.size {
    every b in 10..periods.size {
      2 * time.days_between(periods[a - 10].date, periods[a].date)
        <= 5 * time.days_between(periods[b - 10].date, periods[b].date)
    }
  }
}

// Sorts and checks the periods that a table had, and drops those before any history has started.
pub fn in_order(take periods: List<Period>, names: [Str], allows_gaps: Bool) -> List<Period> {
  claim if succeeds { is_evenly_spaced(result) }

  periods.sort_by(period => period.date)
  check_dates(periods)
  check_gaps(periods, names, allows_gaps)
  check_lengths(periods, names)
  first = periods.find_where(period => not period.returns.is_all_blank()) else periods.size
  periods.remove_range(0, first)
  check_spacing(periods)
  periods
}

// Allowing gaps only decides whether a table is accepted, and not what's read from it.
pub proof fn allowing_gaps_reads_the_same(periods: List<Period>, names: [Str]) {
  claim if in_order(periods, names, allows_gaps: false) returns strict
      and in_order(periods, names, allows_gaps: true) returns lenient {
    identical(strict, lenient)
  }
}

// Yearly figures take every period to be of the average length.
fn check_spacing(periods: [Period]) {
  claim succeeds == is_evenly_spaced(periods)

  days = List.filled_by(max(periods.size - stretch, 0), at => {
    time.days_between(periods[at].date, periods[at + stretch].date)
  })

  longest = days.find_max_by(count => count) else return
  shortest = days.find_min_by(count => count) else return
  if 2 * days[longest] <= 5 * days[shortest] { return }

  var message = "the dates aren't evenly spaced: {stretch} periods take "
  message += "{describe_stretch(periods[longest..])}, but {describe_stretch(periods[shortest..])}"
  fail BadInput { message }
}

fn describe_stretch(periods: [Period]) -> Text {
  (first, last) = (periods[0].date, periods[stretch].date)
  "{time.days_between(first, last)} days from {first} to {last}"
}

fn check_dates(periods: [Period]) {
  for at in 1..periods.size {
    if periods[at - 1].date == periods[at].date {
      fail BadInput { message: "{periods[at].date} is listed twice" }
    }
  }
}

fn check_gaps(periods: [Period], names: [Str], allows_gaps: Bool) {
  claim if earliest_gap(periods) is none { succeeds } else { allows_gaps or fails }

  gap = earliest_gap(periods) else return
  if not allows_gaps {
    hint = "use --fill-gaps to count it as the holding's average return"
    fail BadInput { message: "{names[gap.holding]} has no return on {gap.date}: {hint}" }
  }

  for i, extent in extents(periods) {
    rows = periods.size - extent.start
    if extent.gaps * rows_per_gap > rows {
      var message = "{names[i]} has gaps in {extent.gaps.with_commas()} of its "
      message += "{rows.with_commas()} rows, and at most a tenth can be filled"
      fail BadInput { message }
    }
  }
}

// A history is long enough if it starts before the last two periods.
fn check_lengths(periods: [Period], names: [Str]) {
  early = periods[..max(periods.size - min_returns + 1, 0)]
  for i, name in names {
    if early.last_where(period => not period.returns.is_blank(i)) is none {
      fail BadInput { message: "{name} needs at least {min_returns} returns" }
    }
  }
}

pub data Gap { date: Date, holding: Int }

// This is quick, since it looks at 64 holdings at a time.
pub fn earliest_gap(periods: [Period]) -> Gap? {
  gaps = parallel.filled_by(max(periods.size - 1, 0), at => {
    periods[at + 1].returns.first_gap(periods[at].returns)
  })

  for at, gap in gaps {
    if gap is some(holding) { return Gap { date: periods[at + 1].date, holding } }
  }

  none
}

// Where a holding's history starts, which is `periods.size` if it hasn't yet, and how many gaps it
// has.
pub data Extent { start: Size, gaps: Size }

// Unlike `starts`, this takes periods with gaps, so it has to look at every cell.
pub fn extents(periods: [Period]) -> List<Extent> {
  require periods.size > 0

  parallel.filled_by(periods[0].returns.size(), i => {
    start = periods.find_where(period => not period.returns.is_blank(i)) else periods.size
    Extent { start, gaps: periods[start..].count(period => period.returns.is_blank(i)) }
  })
}

// Returns where each holding's history starts, which is `periods.size` if it hasn't yet.
pub fn starts(periods: [Period]) -> List<Size> {
  require periods.size > 0

  List.filled_by(periods[0].returns.size(), i => Size(periods.size - count_returns(periods, i)))
}

// Returns how many of the periods have a return for this holding.
pub fn count_returns(periods: [Period], holding: Size) -> Int {
  if periods.first() is some(first) and not first.returns.is_blank(holding) { return periods.size }

  periods.size - periods.partition_point(period => period.returns.is_blank(holding))
}

pub data Column { name: Text, position: Size }

// The first column holds the date, whatever it's called.
pub fn find_columns(header: [Text], names: [Str]) -> List<Column> {
  var positions = Map<Text, Size>(), repeated = Set<Text>()
  for position in 1..header.size {
    name = header[position].trim()
    if positions.has(name) { repeated.add(name) }
    positions[name] = position
  }

  names.map(name => {
    position = positions.get(name) else fail BadInput { message: "there's no column for {name}" }
    if repeated.has(name) {
      fail BadInput { message: "there are two columns for {name}" }
    }

    Column { name, position }
  })
}

fn parse_period(cells: [Text], line: Int, columns: [Column]) -> Period {
  date = Date.parse(cells[0].trim())
    else fail input.at_line(line, "the first cell must be a date such as 2026-03-31")
  var numbers = List<F64?>()
  for column in columns {
    cell = cells[column.position].trim()
    number = parse_return(cell)
    if number is none and not cell.is_empty() { fail bad_return(line, column.name) }
    numbers.push(number)
  }

  Period { date, returns: Returns.of(numbers) }
}

pub fn parse_return(cell: Str) -> F64? {
  number = try cell.to_float()
  if -1.0 <= number <= max_return { number } else { none }
}

fn bad_return(line: Int, name: Str) -> BadInput {
  input.at_line(line, "{name} needs a return from -1 to a million, such as 0.012 for 1.2%")
}

// Passes each period's returns, less `base`, to `visit`. A blank is 0.
pub inline fn each_change(periods: [Period], base: [F64], visit: fn([F64])) {
  // The cells are padded with zeros, so that they can be taken a vector at a time.
  var changes = List.filled(base.size.round_up(2 * lanes), 0.0)
  rows = periods.map(period => period.returns.row())
  for at, row in rows {
    row.subtract(base, edit changes[..base.size], rows[min(at + 2, rows.size - 1)])
    visit(changes)
  }
}

pub data Span { count: Size, first: Date, last: Date }

pub fn Span.of(periods: [Period]) -> Span {
  require periods.size > 0

  Span { count: periods.size, first: periods[0].date, last: periods[periods.size - 1].date }
}

// Works out from the dates whether the returns are daily, monthly or anything else.
pub fn periods_per_year(periods: [Period]) -> F64 {
  require periods.size >= 2

  days = time.days_between(periods[0].date, periods[periods.size - 1].date)
  F64(periods.size - 1) * 365.25 / F64(days)
}
