// Fills each gap in the returns with its holding's average.
import math
import parallel
import ./history { Period }
import ./returns { Returns }

// The periods as the file had them and with their gaps filled, and how many gaps each holding had.
// `counts` is empty if none had any.
pub type Filled {
  pub readonly given: List<Period>,
  pub readonly periods: List<Period>,
  pub readonly counts: List<Size>,
}

// The averages are of these periods alone.
pub fn fill(take given: List<Period>) -> Filled {
  if history.earliest_gap(given) is none { return Filled { periods: given, given, counts: [] } }

  extents = history.extents(given)
  averages = parallel.filled_by(extents.size, i => {
    if extents[i].gaps > 0 { average(given, i) } else { none }
  })

  periods = parallel.filled_by(given.size, at => {
    cells = List.filled_by(extents.size, i => {
      given[at].returns.at(i) else if at > extents[i].start { averages[i] } else { none }
    })

    Period { date: given[at].date, returns: Returns.of(cells) }
  })

  Filled { given, periods, counts: extents.map(extent => extent.gaps) }
}

// Returns the plain mean of the returns that the holding has.
fn average(periods: [Period], holding: Size) -> F64? {
  known = periods.filter_map(period => period.returns.at(holding))
  first = try known.first()

  // Adding up and dividing could move a steady return by its last bit.
  if known.all(one => one == first) { first } else { math.sum(known) / F64(known.size) }
}
