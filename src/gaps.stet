// Fills each gap in the returns with its holding's average.
import math
import parallel
import ./history { Period }
import ./returns { Returns }

// The periods as the file had them and with their gaps filled, and how many gaps each holding had.
// `counts` is empty if none had any.
pub type Filled {
  pub readonly given: List<Period>,
  pub readonly periods: List<Period>,
  pub readonly counts: List<Size>,
}
  // Every row stays, with its date.
  claim @periods.size == @given.size
    and every at in 0..@given.size { @periods[at].date == @given[at].date }

pub fn Filled.has_gaps(self) -> Bool { not @counts.is_empty() }

// Every return that the holding has is this one.
spec fn is_steady(periods: [Period], holding: Size, steady: F64) -> Bool {
  every period in periods {
    if holding < period.returns.size() and period.returns.at(holding) is some(one) { one == steady }
  }
}

// The averages are of these periods alone.
pub fn fill(take given: List<Period>) -> Filled {
  claim identical(result.given, old given)

  // No return that was given is changed. Every row has a cell for each holding that the first has.
  claim every at, period in result.given {
    every i in 0..min(period.returns.size(), result.given[0].returns.size()) {
      i < result.periods[at].returns.size()
        and if period.returns.at(i) is some(one) { result.periods[at].returns.at(i) == one }
    }
  }

  // A holding that never varies still doesn't.
  claim every holding: Size {
    every steady: F64 {
      if is_steady(result.given, holding, steady) { is_steady(result.periods, holding, steady) }
    }
  }

  if history.earliest_gap(given) is none { return Filled { periods: given, given, counts: [] } }

  extents = history.extents(given)
  averages = parallel.filled_by(extents.size, i => {
    if extents[i].gaps > 0 { average(given, i) } else { none }
  })

  periods = parallel.filled_by(given.size, at => {
    cells = List.filled_by(extents.size, i => {
      given[at].returns.at(i) else if at > extents[i].start { averages[i] } else { none }
    })

    Period { date: given[at].date, returns: Returns.of(cells) }
  })

  Filled { given, periods, counts: extents.map(extent => extent.gaps) }
}

// Returns the plain mean of the returns that the holding has.
fn average(periods: [Period], holding: Size) -> F64? {
  claim every steady: F64 {
    if is_steady(periods, holding, steady) and result is some(mean) { mean == steady }
  }

  known = periods.filter_map(period => period.returns.at(holding))
  first = try known.first()

  // Adding up and dividing could move a steady return by its last bit.
  if known.all(one => one == first) { first } else { math.sum(known) / F64(known.size) }
}
