// Finishes the newer holdings' correlations, from the products of their own moves.
//
// A newer holding's moves are its own plus those that it follows, so its row of the matrix is its
// own row plus theirs. Doing that down every column, and then along every row, gives the products
// of the whole moves without going through the periods again.
import parallel
import ./market { Newer }
import ./symmetric { Block, Symmetric, Tile, Vector, lanes }

// Moves whose squared length is below this aren't scaled all the way up to 1, since that would
// scale up their rounding errors too. What's left over is related to nothing.
const min_square = 1e-4

// The squared length is near 1 if the peers have always moved together as they do now. If they
// haven't, it can grow at each link in a chain of them, until rounding or overflow ruins the
// matrix.
const max_square = 1e4

const zeros: Tile = [[0.0; lanes]; lanes]

// The newer holdings have the matrix's last slots.
pub fn finish(newer: [Newer], edit matrix: Symmetric) {
  founders = matrix.size - newer.size
  for slot in 0..founders { matrix.set(slot, slot, 1.0) }

  // A strip is eight columns of the matrix, from the top down.
  (first_band, bands) = (founders / lanes, matrix.band_count())
  late_bands = bands - first_band
  var halfway = List.filled(bands * late_bands, zeros)
  halfway.parallel_chunks(late_bands, (start, edit tiles) => {
    var strip = matrix.strip(start / late_bands)
    follow(newer, founders, edit strip)
    tiles.copy_from(strip[first_band..])
  })

  // Each of these ends at the diagonal.
  var starts: List<Int> = [0]
  for band in first_band..bands { starts.push(starts[starts.size - 1] + band + 1) }
  var strips = List.filled(starts[late_bands], zeros)
  parallel.parts(edit strips, starts, (at, edit strip) => {
    for band, edit tile in strip { tile = symmetric.transposed(halfway[band * late_bands + at]) }
    follow(newer, founders, edit strip)
  })

  squares = List.filled_by(newer.size, at => {
    (band, lane) = ((founders + at) / lanes, (founders + at) % lanes)
    strips[starts[band - first_band] + band][lane][lane]
  })

  if without_runaways(newer, squares) is some(tamed) { return finish(tamed, edit matrix) }

  var scales = List.filled(bands, [1.0; lanes])
  for at, square in squares {
    // Without peers, what the moves lack is the part that isn't trusted.
    (slot, least) = (founders + at, if newer[at].peers.is_empty() { 1.0 } else { min_square })
    scales[slot / lanes][slot % lanes] = 1.0 / max(square, least).sqrt()
  }

  finished = List.filled_by(late_bands, at => strips[starts[at]..starts[at + 1]])
  matrix.rework(matrix.size, _ => 0, (edit block) => write(edit block, finished, scales))
}

// Takes the peers from the holdings whose moves grew too long. Returns none if there aren't any.
fn without_runaways(newer: [Newer], squares: [F64]) -> List<Newer>? {
  runaways = List.filled_by(newer.size, at => at).filter(at => {
    not newer[at].peers.is_empty() and (squares[at] > max_square or squares[at].is_nan())
  })

  if runaways.is_empty() { return none }

  var tamed = copy newer
  for at in runaways { tamed[at].peers.clear() }
  tamed
}

// Adds to each newer holding's row the rows that it follows, which are finished by then.
simd fn follow(newer: [Newer], founders: Size, edit strip: [Tile]) {
  var market = [0.0; lanes], members = 0
  for at, one in newer.first_items(strip.size * lanes - founders) {
    while members < one.members {
      add_scaled(edit market, strip[members / lanes][members % lanes], 1.0)
      members += 1
    }

    slot = founders + at
    var row = strip[slot / lanes][slot % lanes]
    add_scaled(edit row, market, one.pull)
    for peer in one.peers {
      add_scaled(edit row, strip[peer.slot / lanes][peer.slot % lanes], peer.weight)
    }

    strip[slot / lanes][slot % lanes] = row
  }
}

inline fn add_scaled(edit sums: Vector, values: Vector, factor: F64) {
  for k in 0..lanes { sums[k] = factor.mul_add(values[k], sums[k]) }
}

// There's a vector of scales for every band, and a strip for each of the last ones.
simd fn write(edit block: Block, strips: [[Tile]], scales: [Vector]) {
  first_band = scales.size - strips.size
  end = min(block.first_row + symmetric.group_bands, scales.size)
  for band in max(block.first_row, first_band)..end {
    start = block.band_start(band - block.first_row)
    tiles = strips[band - first_band][block.first_column..].first_items(symmetric.group_bands)
    for at, mirrored in tiles {
      var tile = symmetric.transposed(mirrored)
      across = scales[block.first_column + at]
      for row in 0..lanes {
        for k in 0..lanes { tile[row][k] *= scales[band][row] * across[k] }
      }

      block.tiles[start + at] = tile
    }
  }
}
