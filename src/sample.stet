// Multiplies every holding's moves by every other's, which gives the sample's correlations.
//
// Each core takes a block of the matrix through all of time, and writes out the moves that it needs
// in its own cache. That repeats a little work, but passing them between cores would take longer.
import ./following
import ./history { Period }
import ./market { Newer }
import ./products { Panel, max_periods }
import ./returns { Row, units_per_one }
import ./series { Basis, Series }
import ./symmetric { Block, Symmetric, Vector, group_bands, lanes }

// How far ahead a row is fetched into the nearest cache.
const rows_ahead = 4

// The matrix starts with the earlier estimate's products, so the bands that are kept need only the
// periods since.
pub fn multiply(all: Series, periods: [Period], earlier: Basis, edit matrix: Symmetric) {
  rows = periods.map(period => period.returns.row())
  size = all.holdings.size
  groups = List.filled_by(
    size.ceil_div(group_bands * lanes),
    at => Group.of(all, earlier, at * group_bands),
  )
  matrix.rework(
    size,
    block => cost(block, groups[block.first_row / group_bands], rows.size),
    (edit block) => {
      down = groups[block.first_row / group_bands]
      across = groups[block.first_column / group_bands]
      rebase(edit block, down, across)
      multiply_block(edit block, down, across, rows)
    },
  )

  if not all.newer.is_empty() { following.finish(all.newer, edit matrix) }
}

// Returns how many tiles a block has to multiply, over all the periods.
fn cost(block: Block, down: Group, periods: Size) -> Int {
  var total = 0
  for at, band in down.bands {
    total += (block.band_start(at + 1) - block.band_start(at)) * (periods - band.since)
  }

  total
}

// How one band's moves are made. A founder's is its return less its mean, times its scale. Folding
// the mean into an offset would round it, and then it wouldn't match the `shifts`.
// `since` is the first period that the band's products lack.
//
// Products around the earlier means differ from those around the new by the product of the changes.
// So a cell that's kept is multiplied by two `ratios`, and gets the product of two `shifts`.
data Band {
  since: Size,
  is_kept: Bool,
  scales: Vector = [0.0; lanes],
  means: Vector = [0.0; lanes],
  ratios: Vector = [0.0; lanes],
  shifts: Vector = [0.0; lanes],
}

// A founder whose slot isn't its own position. `slot` counts from the start of the group.
data Moved { slot: Size, holding: Size, scale: F64, mean: F64 }

// The founders come first, and the first `whole_bands` are copied a vector at a time.
type Group {
  first_slot: Size,
  bands: List<Band>,
  founders: Size,
  whole_bands: Size,
  moved: List<Moved>,
  newer: [Newer],
}

fn Group.of(all: Series, earlier: Basis, first_band: Size) -> Group {
  first_slot = first_band * lanes
  size = min(all.holdings.size - first_slot, group_bands * lanes)
  founders = (all.basis.founders.size - first_slot).clamp(0, size)
  var bands = List.filled_by(size.ceil_div(lanes), band => {
    is_kept = first_band + band < all.kept_bands
    Band { since: if is_kept { earlier.end } else { all.basis.start }, is_kept }
  })

  var moved = List<Moved>()
  for at in 0..founders {
    slot = first_slot + at
    holding = all.holdings[slot]
    (scale, mean) = (1.0 / all.basis.lengths[holding], all.basis.means[holding])
    edit band = bands[at / lanes]
    (band.scales[at % lanes], band.means[at % lanes]) = (scale, mean)
    if holding != slot or at / lanes == founders / lanes {
      moved.push(Moved { slot: at, holding, scale, mean })
    }

    if band.is_kept {
      band.ratios[at % lanes] = scale * earlier.lengths[holding]
      change = earlier.means[holding] - mean + earlier.remainders[holding]
      band.shifts[at % lanes] = scale * F64(earlier.end - earlier.start).sqrt() * change
    }
  }

  newer = all.newer[max(first_slot - all.basis.founders.size, 0)..][..size - founders]

  // The bands that a stretch needs have to be side by side.
  var since = all.basis.end
  for at, one in reverse newer {
    since = min(since, one.since)
    if (founders + at) % lanes == 0 { bands[(founders + at) / lanes].since = since }
  }

  Group { first_slot, bands, founders, whole_bands: founders / lanes, moved, newer }
}

// Brings the cells that are kept up to date, and clears the rest.
simd fn rebase(edit block: Block, down: Group, across: Group) {
  for at, band in down.bands {
    (start, end) = (block.band_start(at), block.band_start(at + 1))
    edit row_of_tiles = block.tiles[start..end]
    if not band.is_kept {
      row_of_tiles.fill([[0.0; lanes]; lanes])
      continue
    }

    for column, other in across.bands.first_items(row_of_tiles.size) {
      edit tile = row_of_tiles[column]
      for row in 0..lanes {
        (ratio, shift) = (band.ratios[row], band.shifts[row])
        for k in 0..lanes {
          tile[row][k] = tile[row][k].mul_add(ratio * other.ratios[k], shift * other.shifts[k])
        }
      }
    }
  }
}

fn multiply_block(edit block: Block, down: Group, across: Group, rows: [Row]) {
  is_diagonal = block.is_diagonal()
  var columns = products.empty_panels(across.bands.size.round_up(2))
  var own = products.empty_panels(if is_diagonal { 0 } else { down.bands.size })
  var from = down.bands.map(band => band.since).min() else 0
  while from < rows.size {
    // The bands that are kept join in at exactly their period. A newer one is just zeros until
    // then.
    var end = min(from + max_periods, rows.size)
    if down.bands[0].is_kept and from < down.bands[0].since { end = min(end, down.bands[0].since) }

    first = down.bands.find_where(band => band.since < end) else never
    last = down.bands.find_last_where(band => band.since < end) else never
    if is_diagonal {
      down.write(rows[from..end], from, 0, edit columns[..=last])
    } else {
      across.write(rows[from..end], from, 0, edit columns)
      down.write(rows[from..end], from, first, edit own[..=last])
    }

    upcoming = rows[end..].first_items(max_periods)
    var fetched = 0
    products.add(
      edit block,
      (first, last + 1),
      if is_diagonal { columns } else { own },
      columns,
      end - from,
      () => {
        if upcoming.get(fetched / 2) is some(row) {
          if fetched % 2 == 0 { across.prefetch(row) } else { down.prefetch(row) }
        }

        fetched += 1
      },
    )

    from = end
  }
}

inline fn Group.prefetch(self, row: Row) {
  row.prefetch(@first_slot, @whole_bands * lanes)
  if @moved.first() is some(first) { row.prefetch(first.holding, @moved.size) }
}

// Writes the panels from `first_band` on, for the stretch of periods that begins at `from`.
simd fn Group.write(self, stretch: [Row], from: Size, first_band: Size, edit panels: [Panel]) {
  require stretch.size <= max_periods

  skipped = min(first_band, @whole_bands)
  bands = @bands[skipped..@whole_bands]
  first_slot = @first_slot + skipped * lanes
  moved = @moved[@moved.partition_point(one => one.slot < first_band * lanes)..]
  for at, row in stretch {
    if stretch.get(at + rows_ahead) is some(later) { @prefetch(later) }

    match row {
      :packed(cells) => {
        write_bands(
          cells[first_slot..],
          bands,
          at,
          edit panels[skipped..],
          cell => F64(cell) * (1.0 / units_per_one),
        )
        write_moved(cells, moved, at, edit panels, cell => F64(cell) * (1.0 / units_per_one))
      }
      :floats(cells) => {
        write_bands(cells[first_slot..], bands, at, edit panels[skipped..], cell => cell)
        write_moved(cells, moved, at, edit panels, cell => cell)
      }
    }
  }

  for i, one in @newer.first_items(panels.size * lanes - @founders) {
    if @newer.get(i + 2) is some(later) {
      for at in 0..stretch.size by lanes { later.own.prefetch(from + at - later.since) }
    }

    slot = @founders + i
    edit panel = panels[slot / lanes]
    blanks = (one.since - from).clamp(0, stretch.size)
    for at in 0..blanks { panel.period(at)[slot % lanes] = 0.0 }
    for at, move in one.own[max(from - one.since, 0)..][..stretch.size - blanks] {
      panel.period(blanks + at)[slot % lanes] = move
    }
  }

  products.seal(edit panels[first_band..], stretch.size)
}

inline fn write_bands<T: Plain>(
  all: [T],
  bands: [Band],
  at: Size,
  edit all_panels: [Panel],
  to_return: fn(T) -> F64,
) {
  require at < max_periods

  cells = all[..bands.size * lanes]
  edit panels = all_panels[..bands.size]
  for i, band in bands {
    var moves = [0.0; lanes]
    for k in 0..lanes {
      moves[k] = (to_return(cells[i * lanes + k]) - band.means[k]) * band.scales[k]
    }

    panels[i].period(at) = moves
  }
}

inline fn write_moved<T: Plain>(
  cells: [T],
  moved: [Moved],
  at: Size,
  edit panels: [Panel],
  to_return: fn(T) -> F64,
) {
  require at < max_periods

  for one in moved {
    panels[one.slot / lanes].period(at)[one.slot % lanes] =
      (to_return(cells[one.holding]) - one.mean) * one.scale
  }
}
