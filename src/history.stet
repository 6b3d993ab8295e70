// The holdings' past returns.
import parallel
import time { Date }
import ./returns { Returns }

// Fewer returns than this say nothing about how two holdings move together.
pub const min_returns = 3

// The returns of the period that ends on `date`, one for each holding, in the portfolio's order.
// A holding has none until its history starts. A blank after that is a gap, and has to be filled
// before anything is worked out from the periods.
pub data Period { date: Date, returns: Returns }

pub data Gap { date: Date, holding: Int }

// This is quick, since it looks at 64 holdings at a time.
pub fn earliest_gap(periods: [Period]) -> Gap? {
  gaps = parallel.filled_by(max(periods.size - 1, 0), at => {
    periods[at + 1].returns.first_gap(periods[at].returns)
  })

  for at, gap in gaps {
    if gap is some(holding) { return Gap { date: periods[at + 1].date, holding } }
  }

  none
}

// Where a holding's history starts, which is `periods.size` if it hasn't yet, and how many gaps it
// has.
pub data Extent { start: Size, gaps: Size }

// Unlike `starts`, this takes periods with gaps, so it has to look at every cell.
pub fn extents(periods: [Period]) -> List<Extent> {
  require periods.size > 0

  parallel.filled_by(periods[0].returns.size(), i => {
    start = periods.find_where(period => not period.returns.is_blank(i)) else periods.size
    Extent { start, gaps: periods[start..].count(period => period.returns.is_blank(i)) }
  })
}

// Returns where each holding's history starts, which is `periods.size` if it hasn't yet.
pub fn starts(periods: [Period]) -> List<Size> {
  require periods.size > 0

  List.filled_by(periods[0].returns.size(), i => Size(periods.size - count_returns(periods, i)))
}

// Returns how many of the periods have a return for this holding.
pub fn count_returns(periods: [Period], holding: Size) -> Int {
  if periods.first() is some(first) and not first.returns.is_blank(holding) { return periods.size }

  periods.size - periods.partition_point(period => period.returns.is_blank(holding))
}

pub data Span { count: Size, first: Date, last: Date }

pub fn Span.of(periods: [Period]) -> Span {
  require periods.size > 0

  Span { count: periods.size, first: periods[0].date, last: periods[periods.size - 1].date }
}

// Works out from the dates whether the returns are daily, monthly or anything else.
pub fn periods_per_year(periods: [Period]) -> F64 {
  require periods.size >= 2

  days = time.days_between(periods[0].date, periods[periods.size - 1].date)
  F64(periods.size - 1) * 365.25 / F64(days)
}
