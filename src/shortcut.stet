// Multiplies by the founders' part of the sample without reading it.
//
// Close links take the solver more steps, each with a product. If the founders far outnumber the
// periods, it's much less work to go through their moves than through all their pairs.
import math
import parallel
import ./history { Period }
import ./series { Basis }
import ./symmetric { Symmetric, lanes }

// With fewer than this, all the cores read the matrix as quickly as one reads the moves.
const min_founders_per_period = 16

// The moves of the slots in the first bands, a period at a time. With no bands, it saves nothing.
pub type Shortcut { bands: Size = 0, by_period: List<List<F64>> = [] }

pub fn Shortcut.unused() -> Shortcut { Shortcut {} }

pub fn Shortcut.of(periods: [Period], basis: Basis) -> Shortcut {
  (known, bands) = (periods[basis.start..], basis.founders.size / lanes)
  if basis.founders.size < min_founders_per_period * known.size { return Shortcut {} }

  by_period = parallel.map(known, period => {
    row = period.returns.row()
    basis.founders[..bands * lanes].map(i => (row.at(i) - basis.means[i]) / basis.lengths[i])
  })

  Shortcut { bands, by_period }
}

// Gives the same as `sample.times`, apart from rounding. The sample's diagonal is 0.
pub simd fn Shortcut.times(self, sample: Symmetric, vector: [F64]) -> List<F64> {
  var product = sample.times(vector, first_band: @bands)
  items = vector[..@bands * lanes]
  edit sums = product[..items.size]
  for slot, item in items { sums[slot] -= item }
  for moves in @by_period {
    along = math.dot(moves, items)
    for slot, move in moves[..items.size] { sums[slot] = along.mul_add(move, sums[slot]) }
  }

  product
}
