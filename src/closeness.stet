// Finds the holdings that move almost as one with another, or almost opposite to it.
import parallel
import ./history { Period }
import ./peers { Window }
import ./series { Basis, Series }
import ./symmetric { Symmetric, Tile, Vector, lanes }

// A link is the correlation of two holdings' own returns, either way. It counts more and more from
// the first of these to the second. With a sudden step, the chance in a late start's link would
// move the estimate a long way.
const loose_link = 0.7
const close_link = 0.87

// The closest of several links is partly luck, so it has to be this many standard errors higher.
const lucky_errors = 0.5

// A link on fewer returns than this doesn't count, and a newer holding needs enough to have peers.
const min_founder_returns = 36

pub type Closeness = F64 where 0.0 <= it <= 1.0

// Returns how far each slot's closest link counts, to a founder or to a newer holding. The sample's
// diagonal is 0.
pub fn by_slot(sample: Symmetric, all: Series, periods: [Period]) -> List<Closeness> {
  (founders, length) = (all.basis.founders.size, all.basis.end - all.basis.start)
  settled = founders + all.newer.count(one => periods.size - one.start >= peers.min_returns)
  counted = if length < min_founder_returns { 0 } else { settled }
  partners = parallel.filled_by(counted.ceil_div(lanes), band => {
    strip = sample.strip(band)
    [Largest.of(strip, 0, founders), Largest.of(strip, founders, counted)]
  })

  parallel.filled_by(sample.size, slot => {
    if slot >= counted { return Closeness(0.0) }

    var found: Closeness = 0.0
    for closest in partners[slot / lanes] {
      (partner, cell) = (closest.rows[slot % lanes], closest.cells[slot % lanes])
      if cell <= loose_link or found == 1.0 { continue }

      // A newer holding's cells are partly guessed, so they only suggest where to look.
      younger = max(slot, partner)
      if younger < founders {
        found = max(found, of_link(cell, length))
      } else {
        shared = periods[all.newer[younger - founders].start..]
        link = own_link(shared, all.basis, all.holdings[slot], all.holdings[partner])
        found = max(found, of_link(link, shared.size))
      }
    }

    found
  })
}

// Each column's largest cell, without its sign, and the row that it's in.
data Largest { cells: Vector, rows: [Size; lanes] }

simd fn Largest.of(strip: [Tile], first_row: Size, end: Size) -> Largest {
  var cells = [0.0; lanes], rows: [Size; lanes] = [0; lanes]
  for row in first_row..end {
    next = strip[row / lanes][row % lanes]
    for k in 0..lanes {
      rows[k] = if next[k].abs() > cells[k] { row } else { rows[k] }
    }

    for k in 0..lanes { cells[k] = max(cells[k], next[k].abs()) }
  }

  Largest { cells, rows }
}

fn own_link(periods: [Period], basis: Basis, a: Size, b: Size) -> F64 {
  (one, other) = (moves(periods, basis, a), moves(periods, basis, b))
  Window.of(one, one.size).correlation(Window.of(other, other.size))
}

fn moves(periods: [Period], basis: Basis, holding: Size) -> List<F64> {
  (mean, scale) = (basis.means[holding], 1.0 / basis.lengths[holding])
  periods.map(period => (period.returns.row().at(holding) - mean) * scale)
}

// On the scale of atanh, chance moves every correlation by about 1 over the root of the count.
fn of_link(link: F64, count: Int) -> Closeness {
  if link.abs() >= close_link { return 1.0 }

  least = loose_link.atanh() + lucky_errors / F64(count).sqrt()
  ((link.abs().atanh() - least) / (close_link.atanh() - least)).clamp(0.0, 1.0)
}
