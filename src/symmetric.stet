// Large symmetric matrices, which keep only the tiles on and below the diagonal.
import parallel

pub const lanes = 8

pub type Vector = [F64; lanes]

// Indexed by row, and then by column.
pub type Tile = [Vector; lanes]

// A part of a loop has at least this many tiles, so that it's worth handing to another core.
const min_tiles_per_part = 256

// Eight rows make a band, and band b has b + 1 tiles. Cells past `size` are 0.
pub data Symmetric { size: Size, tiles: List<Tile> }

// Returns the position of a band's first tile.
pub inline fn band_start(band: Size) -> Size { band * (band + 1) / 2 }

// Returns the band that has the tile at this position.
pub fn band_of(position: Size) -> Size { ((8 * position + 1).isqrt() - 1) / 2 }

// It can grow to the size `room` without moving.
pub fn Symmetric.zeros(size: Size, room: Size = 0) -> Symmetric {
  tiles = band_start(max(size, room).ceil_div(lanes))
  Symmetric { size, tiles: List.filled(tiles, [[0.0; lanes]; lanes]) }
}

pub fn Symmetric.band_count(self) -> Size { @size.ceil_div(lanes) }

pub inline fn Symmetric.at(self, a: Size, b: Size) -> F64 {
  (row, column) = (max(a, b), min(a, b))
  @tiles[band_start(row / lanes) + column / lanes][row % lanes][column % lanes]
}

pub fn Symmetric.set(edit self, a: Size, b: Size, cell: F64) {
  (row, column) = (max(a, b), min(a, b))
  edit tile = @tiles[band_start(row / lanes) + column / lanes]
  tile[row % lanes][column % lanes] = cell
  if row / lanes == column / lanes { tile[column % lanes][row % lanes] = cell }
}

// Cuts the bands into runs with about as many tiles each, and returns where they start and end.
pub fn Symmetric.runs(self) -> List<Size> {
  total = band_start(@band_count())
  count = (total / min_tiles_per_part).clamp(1, 16)
  List.filled_by(count + 1, part => band_of(total * part / count))
}

pub fn Symmetric.times(self, vector: [F64]) -> List<F64> {
  require vector.size == @size

  var padded = List.filled(@band_count(), [0.0; lanes])
  for i, item in vector { padded[i / lanes][i % lanes] = item }

  runs = @runs()
  parts = parallel.filled_by(runs.size - 1, at => @bands_times(runs[at], runs[at + 1], padded))
  sums = add_up(parts, padded.size)
  List.filled_by(@size, i => sums[i / lanes][i % lanes])
}

// Returns what these bands, and their mirror images, add to the product.
simd fn Symmetric.bands_times(self, first: Size, end: Size, vector: [Vector]) -> List<Vector> {
  var product = List.filled(end, [0.0; lanes])
  for band in first..end {
    tiles = @tiles[band_start(band)..][..band + 1]
    items = vector[..band + 1]
    edit mirrored = product[..band + 1]
    own = items[band]
    var sums = [[0.0; lanes]; lanes]
    for column in 0..band {
      item = items[column]
      var sum = mirrored[column]
      for row in 0..lanes {
        cells = tiles[column][row]
        for k in 0..lanes { sums[row][k] = cells[k].mul_add(item[k], sums[row][k]) }
        for k in 0..lanes { sum[k] = cells[k].mul_add(own[row], sum[k]) }
      }

      mirrored[column] = sum
    }

    var total = [0.0; lanes]
    for row in 0..lanes { total[row] = sum_lanes(sums[row]) }
    for row in 0..lanes {
      for k in 0..lanes { total[k] = tiles[band][row][k].mul_add(own[row], total[k]) }
    }

    mirrored[band] = total
  }

  product
}

simd fn add_up(parts: [List<Vector>], size: Size) -> List<Vector> {
  var sums = List.filled(size, [0.0; lanes])
  for part in parts {
    for at, item in part {
      for k in 0..lanes { sums[at][k] += item[k] }
    }
  }

  sums
}

// One item of each vector in a batch.
pub const batch_size = 3 * lanes
pub type Batch = [Vector; 3]

// Multiplies a whole batch of vectors, for little more than it takes to read the matrix. They have
// an item for every row of every band, and so does the product.
pub fn Symmetric.times_batch(self, vectors: [Batch]) -> List<[Batch; lanes]> {
  require vectors.size == @band_count() * lanes

  parallel.filled_by(@band_count(), band => @band_times_batch(band, vectors))
}

simd fn Symmetric.band_times_batch(self, band: Size, vectors: [Batch]) -> [Batch; lanes] {
  var sums = [[0.0; lanes]; batch_size]
  for column, tile in @tiles[band_start(band)..band_start(band + 1)] {
    items = vectors[column * lanes..][..lanes]
    for at in 0..lanes {
      add_outer_product(edit sums, row => tile[row][at], items[at])
    }
  }

  // The rest of the band is the mirror image of a column of tiles.
  for below in band + 1..@band_count() {
    tile = @tiles[band_start(below) + band]
    items = vectors[below * lanes..][..lanes]
    for at in 0..lanes {
      add_outer_product(edit sums, row => tile[at][row], items[at])
    }
  }

  var rows = [[[0.0; lanes]; 3]; lanes]
  for row in 0..lanes {
    for part in 0..3 {
      for k in 0..lanes { rows[row][part][k] = sums[3 * row + part][k] }
    }
  }

  rows
}

inline fn add_outer_product(edit sums: [Vector; batch_size], cell: fn(Int) -> F64, item: Batch) {
  for row in 0..lanes {
    factor = cell(row)
    for part in 0..3 {
      for k in 0..lanes {
        sums[3 * row + part][k] = factor.mul_add(item[part][k], sums[3 * row + part][k])
      }
    }
  }
}

pub inline fn sum_lanes(v: Vector) -> F64 {
  ((v[0] + v[4]) + (v[2] + v[6])) + ((v[1] + v[5]) + (v[3] + v[7]))
}

// Returns the sum of all the cells, and of their squares.
pub fn Symmetric.sum_and_squares(self) -> (F64, F64) {
  runs = @runs()
  parts = parallel.filled_by(runs.size - 1, at => @sum_bands(runs[at], runs[at + 1]))
  (parts.map(part => part.0).sum(), parts.map(part => part.1).sum())
}

simd fn Symmetric.sum_bands(self, first: Size, end: Size) -> (F64, F64) {
  var sums = [0.0; lanes], squares = [0.0; lanes]
  for band in first..end {
    for column, tile in @tiles[band_start(band)..band_start(band + 1)] {
      var sum = [0.0; lanes], square = [0.0; lanes]
      for row in 0..lanes {
        for k in 0..lanes { sum[k] += tile[row][k] }
        for k in 0..lanes { square[k] = tile[row][k].mul_add(tile[row][k], square[k]) }
      }

      copies = if column < band { 2.0 } else { 1.0 }
      for k in 0..lanes { sums[k] = copies.mul_add(sum[k], sums[k]) }
      for k in 0..lanes { squares[k] = copies.mul_add(square[k], squares[k]) }
    }
  }

  (sum_lanes(sums), sum_lanes(squares))
}

// Keeps a band for each item of `scales`, and fills the rest of the new size with zeros. A cell
// that's kept is multiplied by the scales of its row and column, and gets their shifts' product.
pub fn Symmetric.rebase(edit self, size: Size, scales: [Vector], shifts: [Vector]) {
  runs = @runs()
  parallel.parts(edit @tiles, runs.map(band => Int(band_start(band))), (at, edit tiles) => {
    rebase_bands(edit tiles, runs[at], runs[at + 1], scales, shifts)
  })

  @size = size
  @tiles.grow_to(band_start(@band_count()), [[0.0; lanes]; lanes])
}

simd fn rebase_bands(edit all: [Tile], first: Size, end: Size, scales: [Vector], shifts: [Vector]) {
  for band in first..end {
    edit tiles = all[band_start(band) - band_start(first)..][..band + 1]
    if band >= scales.size {
      tiles.fill([[0.0; lanes]; lanes])
      continue
    }

    (row_scales, row_shifts) = (scales[band], shifts[band])
    for column, edit tile in tiles {
      (scale, shift) = (scales[column], shifts[column])
      for row in 0..lanes {
        for k in 0..lanes {
          tile[row][k] =
            tile[row][k].mul_add(row_scales[row] * scale[k], row_shifts[row] * shift[k])
        }
      }
    }
  }
}
