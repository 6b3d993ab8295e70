// The vector kernel that adds up the products of every series with every other.
//
// It takes three periods at a step, and does the first two with one multiplication, as Winograd
// showed: a₀b₀ + a₁b₁ = (a₀ + b₁)(a₁ + b₀) − a₀a₁ − b₀b₁. The last two terms are summed once for
// each series. That gives work to the adders, which many processors have beside their multipliers.
// It's as accurate as the plain sum when the series have the same length, as ours do.
import parallel
import ./symmetric { Symmetric, Vector, band_of, band_start, lanes }

pub const periods_per_step = 3

// Three periods of eight series.
pub type Step = [Vector; periods_per_step]

// A stretch of time, with a panel of steps for each band of the matrix. The first item of a panel
// isn't a step, but has the sums of a₀a₁. There's an even number of panels.
pub data Panels { stride: Size, steps: Size = 0, items: List<Step> }

pub fn Panels.new(series: Size, max_periods: Size) -> Panels {
  stride = max_periods.ceil_div(periods_per_step) + 1
  count = series.ceil_div(lanes).round_up(2)
  Panels { stride, items: List.filled(count * stride, [[0.0; lanes]; periods_per_step]) }
}

inline fn Panels.panel(self, at: Size) -> [Step] { @items[at * @stride..][..@steps + 1] }

// Finishes a panel whose first `periods` have been written, by scaling each of its series.
pub simd fn seal(edit panel: [Step], periods: Size, scales: Vector) {
  steps = periods.ceil_div(periods_per_step)
  for at in periods..steps * periods_per_step { panel[steps][at % periods_per_step] = [0.0; lanes] }

  var sums = [0.0; lanes]
  for edit step in panel[1..=steps] {
    for at in 0..periods_per_step {
      for k in 0..lanes { step[at][k] *= scales[k] }
    }

    for k in 0..lanes { sums[k] = step[0][k].mul_add(step[1][k], sums[k]) }
  }

  panel[0][0] = sums
}

// Adds the panels' products to the bands from `first` up to `end`.
pub fn add(edit matrix: Symmetric, panels: Panels, first: Size, end: Size) {
  (start, total) = (band_start(first), band_start(end) - band_start(first))
  count = (total / 64).clamp(1, 16 + 16 * Int(total > 16_000))
  bounds = List.filled_by(count + 1, part => start + total * part / count)
  parallel.parts(edit matrix.tiles, bounds, (part, edit tiles) => {
    add_to_part(edit tiles, bounds[part], panels)
  })
}

// Each pair of columns goes through all the part's bands while it's in the nearest cache.
fn add_to_part(edit tiles: [symmetric.Tile], offset: Size, panels: Panels) {
  if tiles.is_empty() { return }

  (first, last) = (band_of(offset), band_of(offset + tiles.size - 1))
  for column in 0..=last by 2 {
    for band in max(first, column)..=last {
      at = band_start(band) + column - offset
      end = min(at + min(band + 1 - column, 2), tiles.size)
      if end <= max(at, 0) { continue }

      add_to_pair(
        panels.panel(band),
        panels.panel(column),
        panels.panel(column + 1),
        at >= 0,
        edit tiles[max(at, 0)..end],
      )
    }
  }
}

// Works out two tiles side by side. `tiles` has both of them or either, as `has_left` tells.
simd fn add_to_pair(
  rows: [Step],
  left: [Step],
  right: [Step],
  has_left: Bool,
  edit tiles: [symmetric.Tile],
) {
  require rows.size >= 1, left.size == rows.size, right.size == rows.size, tiles.size >= 1

  var lefts = [[0.0; lanes]; lanes], rights = [[0.0; lanes]; lanes]
  for at in 1..rows.size {
    b = left[at]
    c = right[at]
    for row in 0..lanes {
      (a0, a1, a2) = (rows[at][0][row], rows[at][1][row], rows[at][2][row])
      for k in 0..lanes {
        lefts[row][k] = a2.mul_add(b[2][k], (a0 + b[1][k]).mul_add(a1 + b[0][k], lefts[row][k]))
      }

      for k in 0..lanes {
        rights[row][k] = a2.mul_add(c[2][k], (a0 + c[1][k]).mul_add(a1 + c[0][k], rights[row][k]))
      }
    }
  }

  if has_left {
    for row in 0..lanes {
      for k in 0..lanes {
        tiles[0][row][k] += lefts[row][k] - (rows[0][0][row] + left[0][0][k])
      }
    }
  }

  if not has_left or tiles.size > 1 {
    edit tile = tiles[tiles.size - 1]
    for row in 0..lanes {
      for k in 0..lanes {
        tile[row][k] += rights[row][k] - (rows[0][0][row] + right[0][0][k])
      }
    }
  }
}
