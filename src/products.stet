// The vector kernel that adds up the products of every series with every other.
//
// It takes three periods at a step, and does the first two with one multiplication, as Winograd
// did:
//
//     a₀b₀ + a₁b₁ = (a₀ + b₁)(a₁ + b₀) − a₀a₁ − b₀b₁
//
// The last two terms are summed once for each series. That gives work to the adders, which many
// processors have beside their multipliers. On one that hasn't, the plain sum would be faster.
// It's as accurate as the plain sum when the series have the same length, as ours do.
import ./symmetric { Block, Tile, Vector, lanes }

pub const periods_per_step = 3

// Three periods of eight series.
pub type Step = [Vector; periods_per_step]

// A group's series are multiplied a stretch of time at once.
pub const max_steps = 48
pub const max_periods = max_steps * periods_per_step

// A stretch of eight series. `excess` has the sums of a₀a₁.
pub data Panel { steps: [Step; max_steps], excess: Vector }

pub fn empty_panels(count: Size) -> List<Panel> {
  List.filled(count, Panel {
    steps: [[[0.0; lanes]; periods_per_step]; max_steps],
    excess: [0.0; lanes],
  })
}

pub inline fn Panel.period(self, at: Size) -> edit Vector {
  @steps[at / periods_per_step][at % periods_per_step]
}

// Finishes panels whose first `periods` have been written.
pub inline fn seal(edit panels: [Panel], periods: Size) {
  require periods <= max_periods

  for edit panel in panels {
    for at in periods..periods.round_up(periods_per_step) { panel.period(at) = [0.0; lanes] }

    var sums = [0.0; lanes]
    for step in panel.steps[..periods.ceil_div(periods_per_step)] {
      for k in 0..lanes { sums[k] = step[0][k].mul_add(step[1][k], sums[k]) }
    }

    panel.excess = sums
  }
}

// Adds a stretch's products to some bands of a block. There's an even number of columns. It calls
// `meanwhile` after each pair of tiles, so that the next stretch can be fetched a little at a time.
pub inline fn add(
  edit block: Block,
  bands: (Size, Size),
  rows: [Panel],
  columns: [Panel],
  periods: Size,
  meanwhile: fn(),
) {
  // Each pair of columns goes through all the bands while it's in the nearest cache.
  steps = periods.ceil_div(periods_per_step)
  for column in 0..columns.size by 2 {
    first = if block.is_diagonal() { max(bands.0, column) } else { bands.0 }
    for band in first..bands.1 {
      at = block.band_start(band) + column
      add_to_pair(rows[band], columns[column..column + 2], steps, edit block.tiles[at..at + 2])
      meanwhile()
    }
  }
}

pub simd fn add_to_pair(rows: Panel, columns: [Panel], steps: Size, edit tiles: [Tile]) {
  require steps <= max_steps, columns.size == 2, tiles.size == 2

  var sums = [[0.0; lanes]; 2 * lanes]
  for at in 0..steps {
    b = columns[0].steps[at]
    c = columns[1].steps[at]
    for row in 0..lanes {
      (a0, a1, a2) = (rows.steps[at][0][row], rows.steps[at][1][row], rows.steps[at][2][row])
      for k in 0..lanes { sums[row][k] = add_step(sums[row][k], a0, a1, a2, b, k) }
      for k in 0..lanes {
        sums[lanes + row][k] = add_step(sums[lanes + row][k], a0, a1, a2, c, k)
      }
    }
  }

  for side in 0..2 {
    excess = columns[side].excess
    for row in 0..lanes {
      own = rows.excess[row]
      for k in 0..lanes {
        tiles[side][row][k] += sums[side * lanes + row][k] - (own + excess[k])
      }
    }
  }
}

inline fn add_step(sum: F64, a0: F64, a1: F64, a2: F64, b: Step, k: Size) -> F64 {
  a2.mul_add(b[2][k], (a0 + b[1][k]).mul_add(a1 + b[0][k], sum))
}
