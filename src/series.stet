// Each holding's returns, put on a common scale and a common span of time.
import parallel
import ./history { Period, min_returns }
import ./market { Market }
import ./products { Panels, Step, periods_per_step }
import ./symmetric { Symmetric, lanes }

// Any variation below this is the rounding of a constant return.
const min_volatility = 1e-9

// The periods are multiplied this many at a time, and the cores write this many panels at a time.
const periods_per_stretch = 240
const panels_per_task = 16

// A part of a loop has at least this many returns, so that it's worth handing to another core.
const min_returns_per_part = 20_000

// A holding's moves have a mean of 0 and a length of 1, so the dot product of two is their
// correlation. Each holding with any risk has a slot, and the oldest come first. Those that start
// together at the very first are the founders, whose moves are worked out as they're needed.
pub data Series {
  // By holding. It's 0 for returns that never vary or are too few to tell.
  volatilities: List<F64>,
  means: List<F64>,        // By holding.
  holdings: List<Size>,    // By slot.
  scales: List<F64>,       // By slot, for the founders.
  newer: List<List<F64>>,  // The moves of the slots after those.

  // The sum of (a × b)², over every period and every ordered pair of different slots.
  squared_products: F64,
}

pub fn Series.of(periods: [Period]) -> Series {
  require periods.size > 0

  count = periods[0].returns.size()
  starts = List.filled_by(count, i => Size(periods.size - history.count_returns(periods, i)))
  (means, lengths) = means_and_lengths(periods, starts)
  volatilities = List.filled_by(count, i => {
    known = periods.size - starts[i]
    volatility = if known < min_returns { 0.0 } else { lengths[i] / F64(known - 1).sqrt() }
    if volatility < min_volatility { 0.0 } else { volatility }
  })

  var holdings = List.filled_by(count, i => Size(i)).filter(i => volatilities[i] > 0.0)
  holdings.sort_by_int(i => starts[i])
  first_start = holdings.first().map(i => starts[i]) else 0
  founders = holdings.count(i => starts[i] == first_start)

  var weights = List.filled(count, 0.0)
  for i in holdings[..founders] { weights[i] = 1.0 / lengths[i] }
  totals = in_parts(periods, part => market.totals(part, means, weights)).flatten()
  var older = Market.of(totals, founders, first_start)

  var newer = parallel.map(holdings[founders..], i => {
    var moves = List.filled(periods.size, 0.0)
    scale = 1.0 / lengths[i]
    for at in starts[i]..periods.size {
      moves[at] = ((periods[at].returns.at(i) else panic("there are no gaps")) - means[i]) * scale
    }

    moves
  })

  var at = 0
  for group in holdings[founders..].chunks_by(i => starts[i]) {
    older.add(edit newer[at..at + group.size], starts[group[0]])
    at += group.size
  }

  scales = holdings[..founders].map(i => weights[i])
  Series {
    volatilities,
    means,
    holdings,
    scales,
    newer,
    squared_products: older.squared_products(),
  }
}

// The parts don't depend on the number of cores, so nor do the sums.
inline fn in_parts<T>(periods: [Period], work: pure fn([Period]) -> T) -> List<T> {
  count = (periods.size * periods[0].returns.size() / min_returns_per_part).clamp(1, 8)
  parallel.filled_by(count, at => {
    work(periods[periods.size * at / count..periods.size * (at + 1) / count])
  })
}

// Returns each holding's mean, and the length of its returns once that's taken from them.
fn means_and_lengths(periods: [Period], starts: [Size]) -> (List<F64>, List<F64>) {
  // Measuring from one of its own returns keeps a holding's sums from canceling.
  last = periods[periods.size - 1].returns.list().map(cell => cell else 0.0)
  parts = in_parts(periods, part => sums_and_squares(part, last))
  var means = copy last, lengths = List.filled(last.size, 0.0)
  for i, start in starts {
    var sum = 0.0, square = 0.0
    for (sums, squares) in parts { (sum, square) = (sum + sums[i], square + squares[i]) }

    shift = sum / F64(max(periods.size - start, 1))
    means[i] += shift
    lengths[i] = max(square - shift * sum, 0.0).sqrt()
  }

  (means, lengths)
}

simd fn sums_and_squares(periods: [Period], base: [F64]) -> (List<F64>, List<F64>) {
  var sums = List.filled(base.size, 0.0), squares = List.filled(base.size, 0.0)
  var changes = List.filled(base.size, 0.0)
  for period in periods {
    period.returns.subtract(0, base, edit changes)
    for i in 0..base.size {
      sums[i] += changes[i]
      squares[i] = changes[i].mul_add(changes[i], squares[i])
    }
  }

  (sums, squares)
}

// Adds the dot product of every slot's moves with every other's.
pub fn Series.add_products(self, periods: [Period], edit matrix: Symmetric) {
  var panels = Panels.new(matrix.size, min(periods.size, periods_per_stretch))
  for from in 0..periods.size by periods_per_stretch {
    stretch = periods[from..].first_items(periods_per_stretch)
    stride = panels.stride
    panels.steps = stretch.size.ceil_div(periods_per_step)
    panels.items[..matrix.band_count() * stride].parallel_chunks(
      panels_per_task * stride,
      (at, edit items) => {
        @write_panels(stretch, from, at / stride * lanes, stride, edit items)
      },
    )

    products.add(edit matrix, panels, 0, matrix.band_count())
  }
}

// Writes the panels from `first_slot` on, for the stretch of periods that begins at `from`.
fn Series.write_panels(
  self,
  stretch: [Period],
  from: Size,
  first_slot: Size,
  stride: Size,
  edit items: [Step],
) {
  slots = items.size / stride * lanes
  founders = @holdings[min(first_slot, @scales.size)..min(first_slot + slots, @scales.size)]
  if not founders.is_empty() {
    write_founders(stretch, founders, @means, stride, edit items)
  }

  for panel in 0..items.size / stride {
    edit steps = items.chunk(panel, stride)
    var scales = [0.0; lanes]
    for k in 0..min(@holdings.size - first_slot - panel * lanes, lanes) {
      slot = first_slot + panel * lanes + k
      if slot < @scales.size {
        scales[k] = @scales[slot]
      } else {
        scales[k] = 1.0
        write_lane(@newer[slot - @scales.size][from..][..stretch.size], k, edit steps[1..])
      }
    }

    products.seal(edit steps, stretch.size, scales)
  }
}

// Writes each founder's returns less its mean, in the lanes from the first on.
fn write_founders(
  stretch: [Period],
  founders: [Size],
  means: [F64],
  stride: Size,
  edit items: [Step],
) {
  (low, high) = (founders.min() else 0, founders.max() else 0)
  var sources = List.filled(founders.size.ceil_div(lanes), [u32(0); lanes])
  for at, holding in founders { sources[at / lanes][at % lanes] = u32(holding - low) }

  var changes = List.filled(high + 1 - low, 0.0)
  for at, period in stretch {
    period.returns.subtract(low, means[low..=high], edit changes)
    for panel, source in sources {
      edit out = items[panel * stride + 1 + at / periods_per_step][at % periods_per_step]
      for k in 0..lanes { out[k] = changes[source[k]] }
    }
  }
}

fn write_lane(moves: [F64], lane: Size, edit steps: [Step]) {
  require lane < lanes

  for at, move in moves {
    steps[at / periods_per_step][at % periods_per_step][lane] = move
  }
}
