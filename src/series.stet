// Each holding's returns, put on a common scale and a common span of time.
import parallel
import ./history { Period, min_returns }
import ./market { Market, Newer, Survey }
import ./peers
import ./sweep
import ./symmetric { Vector, lanes }

// Any variation below this is the rounding of a constant return. Above a return of 1, rounding
// grows with the return, so this does too.
const min_volatility = 1e-9

// A part of a loop has at least this many returns, so that it's worth handing to another core.
const min_returns_per_part = 20_000

// What an estimate measured its moves by, which a later one can build on. A holding's moves are its
// returns less its mean, divided by its length. The founders are the holdings with any risk that
// start together, before all the others.
pub data Basis {
  start: Size = 0,  // The founders' first period.
  end: Size = 0,    // How many periods there were.
  founders: List<Size> = [],
  means: List<F64> = [],
  remainders: List<F64> = [],  // What rounding took from each mean.
  lengths: List<F64> = [],
}

// A holding's moves have a mean of 0 and a length of 1, so the dot product of two is their
// correlation. Each holding with any risk has a slot: the founders, and then the rest by age.
pub data Series {
  volatilities: List<F64>,  // It's 0 if the returns never vary or are too few to tell.
  basis: Basis,
  holdings: List<Size>,  // By slot.
  newer: List<Newer>,    // The slots after the founders'.
  kept_bands: Size,      // How many bands have the same slots as in the earlier estimate.

  // The sum of (a × b)², over every period and every ordered pair of different slots. If any newer
  // holding can have peers, it's what that would be if all had started with the founders.
  squared_products: F64,

  // What chance adds to the squared correlations because those holdings start late.
  late_noise: F64,
}

// `earlier` is from an estimate on the first of these periods, or is empty.
pub fn Series.of(periods: [Period], earlier: Basis) -> Series {
  require periods.size > 0

  count = periods[0].returns.size()
  starts = history.starts(periods)
  (means, remainders, lengths) = means_and_lengths(periods, starts, earlier)
  volatilities = List.filled_by(count, i => {
    known = periods.size - starts[i]
    volatility = if known < min_returns { 0.0 } else { lengths[i] / F64(known - 1).sqrt() }
    if volatility < min_volatility * max(means[i], 1.0) { 0.0 } else { volatility }
  })

  (holdings, kept) = choose_slots(starts, volatilities, earlier)
  start = holdings.first().map(i => starts[i]) else 0
  founders = holdings[..holdings.partition_point(i => starts[i] == start)]
  late = holdings[founders.size..]

  var weights = List.filled(count, 0.0)
  for i in founders { weights[i] = 1.0 / lengths[i] }
  surveys = in_parts(periods, count, part => Survey.of(part, means, weights, late))
  var newer = parallel.filled_by(late.size, at => {
    Newer.of(surveys, at, starts[late[at]], 1.0 / lengths[late[at]])
  })

  basis = Basis { start, end: periods.size, founders, means, remainders, lengths }
  var older = Market.of(surveys, founders.size, start)
  settled = newer.partition_point(one => one.own.size >= peers.min_returns)
  (fitted, luck) = peers.fit(newer[..settled], periods, basis, older.sum())

  // Every holding joins the market as if it had no peers. That's close enough to measure the market
  // by, and saves writing out their whole moves.
  older.add_all(edit newer[..settled])

  // The noise of shorter histories is too uncertain to take out, and too much would wash out every
  // link. With only those, there's no newer holding's link to keep, so it counts as it is.
  late_noise = older.squared_products() - older.products_if_whole + luck
  older.add_all(edit newer[settled..])
  squared_products = if settled > 0 { older.products_if_whole } else { older.squared_products() }
  Series {
    volatilities,
    basis,
    holdings,
    newer: fitted + newer.split_off(settled),
    kept_bands: kept / lanes,
    squared_products,
    late_noise,
  }
}

// Returns the holding for each slot, and how many of the earlier founders have kept theirs. They
// all do if they're still founders.
fn choose_slots(starts: [Size], volatilities: [F64], earlier: Basis) -> (List<Size>, Size) {
  risky = List.filled_by(starts.size, i => Size(i)).filter(i => volatilities[i] > 0.0)
  are_kept =
    earlier.founders.all(i => volatilities[i] > 0.0) and risky.all(i => starts[i] >= earlier.start)
  kept = earlier.founders[..if are_kept { earlier.founders.size } else { 0 }]

  var has_slot = List.filled(starts.size, false)
  for i in kept { has_slot[i] = true }
  var others = risky.filter(i => not has_slot[i])
  others.sort_by_int(i => starts[i])
  founders_start = if kept.is_empty() {
    others.first().map(i => starts[i]) else 0
  } else {
    earlier.start
  }

  founders = others.partition_point(i => starts[i] == founders_start)
  if kept.is_empty() { put_in_own_slots(edit others[..founders]) }

  // A holding's peers come before it, which mustn't depend on the order of the holdings' file.
  others[founders..].sort_by(i => (starts[i], volatilities[i]))

  (kept + others, kept.size)
}

// Reorders rising positions so that each is at its own, if there's room, with the last in the gaps.
// Most of a period's returns can then be copied to their slots as they are.
fn put_in_own_slots(edit holdings: [Size]) {
  sorted = copy holdings
  var next = 0, spare = sorted.partition_point(i => i < sorted.size)
  for slot, edit holding in holdings {
    if sorted[next] == slot {
      holding = slot
      next += 1
    } else {
      holding = sorted[spare]
      spare += 1
    }
  }
}

// The parts don't depend on the number of cores, so nor do the sums.
inline fn in_parts<T>(periods: [Period], holdings: Size, work: pure fn([Period]) -> T) -> List<T> {
  count = (periods.size * holdings / min_returns_per_part).clamp(1, 8)
  parallel.filled_by(count, at => {
    work(periods[periods.size * at / count..periods.size * (at + 1) / count])
  })
}

// Returns each holding's mean, its remainder, and the length of its returns less their mean.
fn means_and_lengths(
  periods: [Period],
  starts: [Size],
  earlier: Basis,
) -> (List<F64>, List<F64>, List<F64>) {
  // Measuring from its earlier mean, or one of its own returns, keeps a holding's sums from
  // canceling. Around that mean, the earlier returns add up to just their remainders.
  last = periods[periods.size - 1].returns
  var means = List.filled_by(starts.size, i => {
    if starts[i] < earlier.end { earlier.means[i] } else { last.at(i) else 0.0 }
  })

  parts = in_parts(periods[earlier.end..], starts.size, part => sums_and_squares(part, means))
  var remainders = List.filled(starts.size, 0.0), lengths = List.filled(starts.size, 0.0)
  for i, start in starts {
    var sum = 0.0, square = 0.0
    if start < earlier.end {
      sum = F64(earlier.end - start) * earlier.remainders[i]
      square = earlier.lengths[i].powi(2) + sum * earlier.remainders[i]
    }

    for part in parts {
      sum += part[i / lanes].sums[i % lanes]
      square += part[i / lanes].squares[i % lanes]
    }

    shift = sum / F64(max(periods.size - start, 1))
    mean = means[i] + shift
    (means[i], remainders[i]) = (mean, shift - (mean - means[i]))
    lengths[i] = max(square - shift * sum, 0.0).sqrt()
  }

  (means, remainders, lengths)
}

data Moments { sums: Vector = [0.0; lanes], squares: Vector = [0.0; lanes] }

simd fn sums_and_squares(periods: [Period], base: [F64]) -> List<Moments> {
  var all = List.filled(base.size.ceil_div(lanes), Moments {})
  sweep.each_change(periods, base, padded => {
    changes = padded[..all.size * lanes]
    for at, edit moments in all {
      var some_changes = [0.0; lanes]
      for k in 0..lanes { some_changes[k] = changes[at * lanes + k] }
      for k in 0..lanes { moments.sums[k] += some_changes[k] }
      for k in 0..lanes { moments.squares[k] += some_changes[k] * some_changes[k] }
    }
  })

  all
}
