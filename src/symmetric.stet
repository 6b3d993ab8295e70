// Large symmetric matrices, which keep only the tiles on and below the diagonal.
import parallel

pub const lanes = 8

pub type Vector = [F64; lanes]

// Indexed by row, and then by column.
pub type Tile = [Vector; lanes]

// Eight rows make a band, and this many bands make a group. The tiles where one group's rows meet
// another's columns make a block, which fits in one core's cache.
pub const group_bands = 32

// A run of bands has at least this many tiles, so that it's worth handing to another core.
const min_tiles_per_run = 256
const max_runs = 4

// How far ahead a tile is fetched into the cache.
const tiles_ahead = 6

// Its rows and columns are the groups that start at these bands. The tiles are stored a band at a
// time. They come in pairs, so an even band may end with one that's past the diagonal and unused.
pub data Block { first_row: Size, first_column: Size, tiles: List<Tile> = [] }

// Returns how many tiles the bands before this one have, if each ends at the diagonal.
inline fn tiles_before(band: Size) -> Size { (band + 1) * (band + 1) / 2 }

pub inline fn Block.is_diagonal(self) -> Bool { @first_row == @first_column }

// Returns where a band starts among the tiles, counting from the block's first band.
pub inline fn Block.band_start(self, band: Size) -> Size {
  if @is_diagonal() { tiles_before(band) } else { band * group_bands }
}

// The blocks are in order of rows, and then of columns. Cells past `size` are 0.
pub type Symmetric { pub readonly size: Size = 0, blocks: List<Block> = [] }

pub fn Symmetric.zeros(size: Size) -> Symmetric {
  var matrix = Symmetric {}
  matrix.rework(size, _ => 0, (edit _block) => {})
  matrix
}

// Changes the size, with zeros in any new tiles, and passes each block to `work`. The cores take
// the costliest first, so that they finish together.
pub inline fn Symmetric.rework(
  edit self,
  size: Size,
  cost: fn(Block) -> Int,
  work: pure fn(edit Block),
) {
  @size = size
  bands = @band_count()
  var blocks = @blocks.take()
  blocks.retain(block => block.first_row < bands)
  for first_row in (blocks.last().map(last => last.first_row + group_bands)
      else 0)..bands by group_bands {
    for first_column in 0..=first_row by group_bands {
      blocks.push(Block { first_row, first_column })
    }
  }

  blocks.sort_by(block => -cost(block))
  blocks.threaded_each((_, edit block) => {
    count = block.band_start(min(bands - block.first_row, group_bands))
    block.tiles.reserve_exact(count - block.tiles.size)
    block.tiles.grow_to(count, [[0.0; lanes]; lanes])
    work(edit block)
  })

  @blocks = blocks.sorted_by(block => (block.first_row, block.first_column))
}

pub fn Symmetric.band_count(self) -> Size { @size.ceil_div(lanes) }

// Returns a band's tiles in the group that has this column.
inline fn Symmetric.tiles_near(self, band: Size, column: Size) -> edit [Tile] {
  group = band / group_bands
  at = group * (group + 1) / 2 + column / group_bands
  start = @blocks[at].band_start(band % group_bands)
  @blocks[at].tiles[start..]
}

pub inline fn Symmetric.tile(self, band: Size, column: Size) -> edit Tile {
  @tiles_near(band, column)[column % group_bands]
}

inline fn Symmetric.prefetch(self, band: Size, column: Size) {
  @tiles_near(band, column).prefetch(column % group_bands)
}

pub inline fn Symmetric.at(self, a: Size, b: Size) -> F64 {
  (row, column) = (max(a, b), min(a, b))
  @tile(row / lanes, column / lanes)[row % lanes][column % lanes]
}

pub fn Symmetric.set(edit self, a: Size, b: Size, cell: F64) {
  (row, column) = (max(a, b), min(a, b))
  edit tile = @tile(row / lanes, column / lanes)
  tile[row % lanes][column % lanes] = cell
  if row / lanes == column / lanes { tile[column % lanes][row % lanes] = cell }
}

// Returns the tiles of one band's columns, from the top of the matrix to the bottom.
pub simd fn Symmetric.strip(self, band: Size) -> List<Tile> {
  var tiles = List<Tile>()
  tiles.reserve_exact(@band_count())
  for above in 0..band { tiles.push(transposed(@tile(band, above))) }
  for below in band..@band_count() {
    @prefetch(min(below + tiles_ahead, @band_count() - 1), band)
    tiles.push(@tile(below, band))
  }

  tiles
}

pub inline fn transposed(tile: Tile) -> Tile {
  var turned = [[0.0; lanes]; lanes]
  for row in 0..lanes {
    for k in 0..lanes { turned[row][k] = tile[k][row] }
  }

  turned
}

// Cuts the bands into runs with about as many tiles each, and returns where they start and end.
// Having few keeps each in the same core's cache from one product to the next.
fn Symmetric.runs(self, first: Size = 0) -> List<Size> {
  bands = @band_count()
  count = ((tiles_before(bands) - tiles_before(first)) / min_tiles_per_run).clamp(1, max_runs)
  (skipped, rest) = (first * first, bands * bands - first * first)
  List.filled_by(count + 1, run => Size((skipped + rest * run / count).isqrt()))
}

// Leaves out the cells whose row and column are both before `first_band`.
pub fn Symmetric.times(self, vector: [F64], first_band: Size = 0) -> List<F64> {
  require vector.size == @size, first_band <= @band_count()

  var padded = List.filled(@band_count(), [0.0; lanes])
  for i, item in vector { padded[i / lanes][i % lanes] = item }

  runs = @runs(first_band)
  parts = parallel.filled_by(runs.size - 1, at => @bands_times(runs[at], runs[at + 1], padded))
  sums = add_up(parts, padded.size)
  List.filled_by(@size, i => sums[i / lanes][i % lanes])
}

// Returns what these bands, and their mirror images, add to the product.
simd fn Symmetric.bands_times(self, first: Size, end: Size, vector: [Vector]) -> List<Vector> {
  var product = List.filled(end, [0.0; lanes])
  for band in first..end {
    own = vector[band]
    var sums = [[0.0; lanes]; lanes]
    for first_column in 0..band by group_bands {
      tiles = @tiles_near(band, first_column)[..min(band - first_column, group_bands)]
      items = vector[first_column..][..tiles.size]
      edit mirrored = product[first_column..][..tiles.size]
      for column in 0..tiles.size {
        item = items[column]
        tiles.prefetch(column + tiles_ahead)
        var sum = mirrored[column]
        for row in 0..lanes {
          cells = tiles[column][row]
          for k in 0..lanes { sums[row][k] = cells[k].mul_add(item[k], sums[row][k]) }
          for k in 0..lanes { sum[k] = cells[k].mul_add(own[row], sum[k]) }
        }

        mirrored[column] = sum
      }
    }

    diagonal = @tile(band, band)
    var total = [0.0; lanes]
    for row in 0..lanes { total[row] = sum_lanes(sums[row]) }
    for row in 0..lanes {
      for k in 0..lanes { total[k] = diagonal[row][k].mul_add(own[row], total[k]) }
    }

    product[band] = total
  }

  product
}

simd fn add_up(parts: [List<Vector>], size: Size) -> List<Vector> {
  var sums = List.filled(size, [0.0; lanes])
  for part in parts {
    for at, item in part {
      for k in 0..lanes { sums[at][k] += item[k] }
    }
  }

  sums
}

// One item of each vector in a batch.
pub const batch_size = 3 * lanes
pub type Batch = [Vector; 3]

// Multiplies a whole batch of vectors, for little more than it takes to read the matrix. They have
// an item for every row of every band, and so does the product.
pub fn Symmetric.times_batch(self, vectors: [Batch]) -> List<[Batch; lanes]> {
  require vectors.size == @band_count() * lanes

  parallel.filled_by(@band_count(), band => @band_times_batch(band, vectors))
}

simd fn Symmetric.band_times_batch(self, band: Size, vectors: [Batch]) -> [Batch; lanes] {
  var sums = [[0.0; lanes]; batch_size]
  for column in 0..=band {
    @prefetch(band, min(column + tiles_ahead, band))
    tile = @tile(band, column)
    items = vectors[column * lanes..][..lanes]
    for at in 0..lanes {
      add_outer_product(edit sums, row => tile[row][at], items[at])
    }
  }

  // The rest of the band is the mirror image of a column of tiles.
  for below in band + 1..@band_count() {
    @prefetch(min(below + tiles_ahead, @band_count() - 1), band)
    tile = @tile(below, band)
    items = vectors[below * lanes..][..lanes]
    for at in 0..lanes {
      add_outer_product(edit sums, row => tile[at][row], items[at])
    }
  }

  var rows = [[[0.0; lanes]; 3]; lanes]
  for row in 0..lanes {
    for part in 0..3 {
      for k in 0..lanes { rows[row][part][k] = sums[3 * row + part][k] }
    }
  }

  rows
}

inline fn add_outer_product(edit sums: [Vector; batch_size], cell: fn(Int) -> F64, item: Batch) {
  for row in 0..lanes {
    factor = cell(row)
    for part in 0..3 {
      for k in 0..lanes {
        sums[3 * row + part][k] = factor.mul_add(item[part][k], sums[3 * row + part][k])
      }
    }
  }
}

pub inline fn sum_lanes(v: Vector) -> F64 {
  ((v[0] + v[4]) + (v[2] + v[6])) + ((v[1] + v[5]) + (v[3] + v[7]))
}

// Returns the sum of all the cells, and of their squares.
pub fn Symmetric.sum_and_squares(self) -> (F64, F64) {
  runs = @runs()
  parts = parallel.filled_by(runs.size - 1, at => @sum_bands(runs[at], runs[at + 1]))
  (parts.map(part => part.0).sum(), parts.map(part => part.1).sum())
}

simd fn Symmetric.sum_bands(self, first: Size, end: Size) -> (F64, F64) {
  var sums = [0.0; lanes], squares = [0.0; lanes]
  for band in first..end {
    for column in 0..=band {
      tile = @tile(band, column)
      var sum = [0.0; lanes], square = [0.0; lanes]
      for row in 0..lanes {
        for k in 0..lanes { sum[k] += tile[row][k] }
        for k in 0..lanes { square[k] = tile[row][k].mul_add(tile[row][k], square[k]) }
      }

      copies = if column < band { 2.0 } else { 1.0 }
      for k in 0..lanes { sums[k] = copies.mul_add(sum[k], sums[k]) }
      for k in 0..lanes { squares[k] = copies.mul_add(square[k], squares[k]) }
    }
  }

  (sum_lanes(sums), sum_lanes(squares))
}
