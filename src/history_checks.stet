// What the periods that either reader has read must pass, before anything is worked out from them.
import time
import ./history { Period, min_returns }
import ./input { BadInput }

// The dates' spacing is judged over this many periods, so that weekends and holidays even out.
const stretch = 10

// Where gaps are allowed, a history needs this many rows for each.
const rows_per_gap = 10

// No ten periods take more than 2.5 times as long as any other ten.
spec fn is_evenly_spaced(periods: [Period]) -> Bool {
  every a in 10..periods.size {
    every b in 10..periods.size {
      2 * time.days_between(periods[a - 10].date, periods[a].date)
        <= 5 * time.days_between(periods[b - 10].date, periods[b].date)
    }
  }
}

// Sorts and checks the periods that a table had, and drops those before any history has started.
pub fn in_order(take periods: List<Period>, names: [Str], allows_gaps: Bool) -> List<Period> {
  claim if succeeds { is_evenly_spaced(result) }

  periods.sort_by(period => period.date)
  check_dates(periods)
  check_gaps(periods, names, allows_gaps)
  check_lengths(periods, names)
  first = periods.find_where(period => not period.returns.is_all_blank()) else periods.size
  periods.remove_range(0, first)
  check_spacing(periods)
  periods
}

// Allowing gaps only decides whether a table is accepted, and not what's read from it.
pub proof fn allowing_gaps_reads_the_same(periods: List<Period>, names: [Str]) {
  claim if in_order(periods, names, allows_gaps: false) returns strict
      and in_order(periods, names, allows_gaps: true) returns lenient {
    identical(strict, lenient)
  }
}

// Yearly figures take every period to be of the average length.
fn check_spacing(periods: [Period]) {
  claim succeeds == is_evenly_spaced(periods)

  days = List.filled_by(max(periods.size - stretch, 0), at => {
    time.days_between(periods[at].date, periods[at + stretch].date)
  })

  longest = days.find_max_by(count => count) else return
  shortest = days.find_min_by(count => count) else return
  if 2 * days[longest] <= 5 * days[shortest] { return }

  var message = "the dates aren't evenly spaced: {stretch} periods take "
  message += "{describe_stretch(periods[longest..])}, but {describe_stretch(periods[shortest..])}"
  fail BadInput { message }
}

fn describe_stretch(periods: [Period]) -> Text {
  (first, last) = (periods[0].date, periods[stretch].date)
  "{time.days_between(first, last)} days from {first} to {last}"
}

fn check_dates(periods: [Period]) {
  for at in 1..periods.size {
    if periods[at - 1].date == periods[at].date {
      fail BadInput { message: "{periods[at].date} is listed twice" }
    }
  }
}

fn check_gaps(periods: [Period], names: [Str], allows_gaps: Bool) {
  claim if history.earliest_gap(periods) is none { succeeds } else { allows_gaps or fails }

  gap = history.earliest_gap(periods) else return
  if not allows_gaps {
    hint = "use --fill-gaps to count it as the holding's average return"
    fail BadInput { message: "{names[gap.holding]} has no return on {gap.date}: {hint}" }
  }

  for i, extent in history.extents(periods) {
    rows = periods.size - extent.start
    if extent.gaps * rows_per_gap > rows {
      var message = "{names[i]} has gaps in {extent.gaps.with_commas()} of its "
      message += "{rows.with_commas()} rows, and at most a tenth can be filled"
      fail BadInput { message }
    }
  }
}

// A history is long enough if it starts before the last two periods.
fn check_lengths(periods: [Period], names: [Str]) {
  early = periods[..max(periods.size - min_returns + 1, 0)]
  for i, name in names {
    if early.last_where(period => not period.returns.is_blank(i)) is none {
      fail BadInput { message: "{name} needs at least {min_returns} returns" }
    }
  }
}
