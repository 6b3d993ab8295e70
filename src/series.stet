// Each holding's returns, put on a common scale and a common span of time.
import parallel
import ./history { Period, min_returns }
import ./market { Market }
import ./symmetric { lanes }

// Any variation below this is the rounding of a constant return.
const min_volatility = 1e-9

// A part of a loop has at least this many returns, so that it's worth handing to another core.
const min_returns_per_part = 20_000

// The holdings with any risk that start together, before all the others. Their moves are their
// returns less their means, times their scales.
pub data Founders {
  start: Size = 0,
  end: Size = 0,  // How many periods there were.
  holdings: List<Size> = [],
  means: List<F64> = [],
  scales: List<F64> = [],
}

// A holding's moves have a mean of 0 and a length of 1, so the dot product of two is their
// correlation. Each holding with any risk has a slot: the founders, and then the rest by age.
pub data Series {
  volatilities: List<F64>,  // By holding. It's 0 if the returns never vary or are too few to tell.
  means: List<F64>,         // By holding.
  holdings: List<Size>,     // By slot.
  founders: Founders,
  newer: List<List<F64>>,  // The moves of the slots after the founders'.
  kept_bands: Size,        // How many bands have the same slots as in the earlier estimate.

  // The sum of (a × b)², over every period and every ordered pair of different slots.
  squared_products: F64,
}

// `earlier` is from an estimate on the first of these periods, or is empty.
pub fn Series.of(periods: [Period], earlier: Founders) -> Series {
  require periods.size > 0

  count = periods[0].returns.size()
  starts = List.filled_by(count, i => Size(periods.size - history.count_returns(periods, i)))
  (means, lengths) = means_and_lengths(periods, starts)
  volatilities = List.filled_by(count, i => {
    known = periods.size - starts[i]
    volatility = if known < min_returns { 0.0 } else { lengths[i] / F64(known - 1).sqrt() }
    if volatility < min_volatility { 0.0 } else { volatility }
  })

  (holdings, kept) = choose_slots(starts, volatilities, earlier)
  start = holdings.first().map(i => starts[i]) else 0
  oldest = holdings[..holdings.partition_point(i => starts[i] == start)]
  founders = Founders {
    start,
    end: periods.size,
    holdings: oldest,
    means: oldest.map(i => means[i]),
    scales: oldest.map(i => 1.0 / lengths[i]),
  }

  var weights = List.filled(count, 0.0)
  for slot, i in oldest { weights[i] = founders.scales[slot] }
  totals = in_parts(periods, part => market.totals(part, means, weights)).flatten()
  var older = Market.of(totals, oldest.size, start)

  late = holdings[oldest.size..]
  var newer = parallel.map(late, i => own_moves(periods, i, starts[i], means[i], 1.0 / lengths[i]))
  var at = 0
  for group in late.chunks_by(i => starts[i]) {
    older.add(edit newer[at..at + group.size], starts[group[0]])
    at += group.size
  }

  squared_products = older.squared_products()
  Series {
    volatilities,
    means,
    holdings,
    founders,
    newer,
    kept_bands: kept / lanes,
    squared_products,
  }
}

// Returns the holding for each slot, and how many of the earlier founders have kept theirs. They
// all do if they're still founders.
fn choose_slots(starts: [Size], volatilities: [F64], earlier: Founders) -> (List<Size>, Size) {
  risky = List.filled_by(starts.size, i => Size(i)).filter(i => volatilities[i] > 0.0)
  are_kept =
    earlier.holdings.all(i => volatilities[i] > 0.0) and risky.all(i => starts[i] >= earlier.start)
  kept = earlier.holdings[..if are_kept { earlier.holdings.size } else { 0 }]

  var has_slot = List.filled(starts.size, false)
  for i in kept { has_slot[i] = true }
  var others = risky.filter(i => not has_slot[i])
  others.sort_by_int(i => starts[i])
  if kept.is_empty() and others.first() is some(first) {
    founders = others.partition_point(i => starts[i] == starts[first])
    put_in_own_slots(edit others[..founders])
  }

  (kept + others, kept.size)
}

// Reorders rising positions so that each is at its own, if there's room, with the last in the gaps.
// Most of a period's returns can then be copied to their slots as they are.
fn put_in_own_slots(edit holdings: [Size]) {
  sorted = copy holdings
  var next = 0, spare = sorted.partition_point(i => i < sorted.size)
  for slot, edit holding in holdings {
    if sorted[next] == slot {
      holding = slot
      next += 1
    } else {
      holding = sorted[spare]
      spare += 1
    }
  }
}

fn own_moves(periods: [Period], holding: Size, start: Size, mean: F64, scale: F64) -> List<F64> {
  var moves = List.filled(periods.size, 0.0)
  for at in start..periods.size {
    moves[at] = ((periods[at].returns.at(holding) else panic("there are no gaps")) - mean) * scale
  }

  moves
}

// The parts don't depend on the number of cores, so nor do the sums.
inline fn in_parts<T>(periods: [Period], work: pure fn([Period]) -> T) -> List<T> {
  count = (periods.size * periods[0].returns.size() / min_returns_per_part).clamp(1, 8)
  parallel.filled_by(count, at => {
    work(periods[periods.size * at / count..periods.size * (at + 1) / count])
  })
}

// Returns each holding's mean, and the length of its returns once that's taken from them.
fn means_and_lengths(periods: [Period], starts: [Size]) -> (List<F64>, List<F64>) {
  // Measuring from one of its own returns keeps a holding's sums from canceling.
  last = periods[periods.size - 1].returns.list().map(cell => cell else 0.0)
  parts = in_parts(periods, part => sums_and_squares(part, last))
  var means = copy last, lengths = List.filled(last.size, 0.0)
  for i, start in starts {
    var sum = 0.0, square = 0.0
    for (sums, squares) in parts { (sum, square) = (sum + sums[i], square + squares[i]) }

    shift = sum / F64(max(periods.size - start, 1))
    means[i] += shift
    lengths[i] = max(square - shift * sum, 0.0).sqrt()
  }

  (means, lengths)
}

simd fn sums_and_squares(periods: [Period], base: [F64]) -> (List<F64>, List<F64>) {
  var sums = List.filled(base.size, 0.0), squares = List.filled(base.size, 0.0)
  var changes = List.filled(base.size, 0.0)
  for period in periods {
    period.returns.subtract(0, base, edit changes)
    for i in 0..base.size {
      sums[i] += changes[i]
      squares[i] = changes[i].mul_add(changes[i], squares[i])
    }
  }

  (sums, squares)
}
