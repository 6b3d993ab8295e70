// The matrix of correlations. It keeps the sample's, and shrinks them as they're used.
import masks
import parallel
import ./blend { Blend }
import ./cholesky
import ./closeness { Closeness }
import ./matrix { Matrix }
import ./shortcut { Shortcut }
import ./symmetric { Batch, Symmetric, Tile, batch_size, lanes }

// This is positive definite. A holding with no risk has no slot, and is related to no other.
pub type Correlations {
  sample: Symmetric,     // By slot, with 0 on the diagonal.
  holdings: List<Size>,  // The holding in each slot.
  slots: List<Size?>,
  pub readonly shrinkage: F64,              // How far the correlations are moved, from 0 to 1.
  pub readonly common: F64,                 // What they're moved toward.
  pub readonly closeness: List<Closeness>,  // By slot. Those with any are moved less far.
  blend: Blend,
  shortcut: Shortcut,
}

// `count` is the number of holdings, with or without slots.
pub fn Correlations.new(
  take sample: Symmetric,
  take holdings: List<Size>,
  count: Size,
  shrinkage: F64,
  common: F64,
  take closeness: List<Closeness>,
  take shortcut: Shortcut = Shortcut.unused(),
) -> Correlations {
  require holdings.size == sample.size, closeness.size == sample.size

  // Any shrinkage will do that's too large to underflow.
  claim if sample.size < 2 or (1e-19 <= shrinkage <= 1.0 and 0.0 <= common <= 0.99) {
    every holding in 0..count { result.floor(holding) > 0.0 }
  }

  var slots: List<Size?> = List.filled(count, none)
  for slot, holding in holdings { slots[holding] = slot }
  mixed = Blend.new(sample, closeness, shrinkage, common)
  Correlations { sample, holdings, slots, shrinkage, common, closeness, blend: mixed, shortcut }
}

pub fn Correlations.into_sample(take self) -> Symmetric { take @sample }

pub fn Correlations.at(self, a: Size, b: Size) -> F64 {
  if a == b { return 1.0 }

  (some(row), some(column)) = (@slots[a], @slots[b]) else return 0.0
  @blend.cell(row, column, @sample.at(row, column))
}

// Shrinkage leaves a fraction of each holding's variance related to nothing, so no mix can hedge it
// away. This returns half of that, to leave room for rounding.
pub fn Correlations.floor(self, holding: Size) -> F64 {
  if @holdings.size < 2 { return 0.5 }

  slot = @slots[holding] else return 0.5
  0.5 * blend.own_shrinkage(@shrinkage, @closeness[slot]) * (1.0 - @common)
}

// Checks the floor for every mix at once, by factoring the whole matrix.
pub fn Correlations.keeps_floor(self) -> Bool {
  size = @slots.size
  cells = Matrix.filled_by(size, (a, b) => if b <= a { @at(a, b) } else { 0.0 })
  cholesky.factor(cells, List.filled_by(size, holding => -@floor(holding))) is not none
}

pub fn Correlations.times(self, vector: [F64]) -> List<F64> {
  require vector.size == @slots.size

  scaled = List.filled_by(@holdings.size, slot => @blend.scale(slot) * vector[@holdings[slot]])
  from_sample = @shortcut.times(@sample, scaled)
  @shrink_product(vector, slot => from_sample[slot])
}

// Passes each vector's position and product to `finish`, on all cores, and returns its results.
pub inline fn Correlations.times_each<T: Owned>(
  self,
  vectors: [List<F64>],
  finish: pure fn(Size, List<F64>) -> T,
) -> List<T> {
  require vectors.size <= batch_size

  from_sample = @sample.times_batch(@batch_of(vectors))
  parallel.filled_by(vectors.size, at => finish(at, @shrink_product(vectors[at], slot => {
    from_sample[slot / lanes][slot % lanes][at / lanes][at % lanes]
  })))
}

fn Correlations.batch_of(self, vectors: [List<F64>]) -> List<Batch> {
  var batch = List.filled(@holdings.size.round_up(lanes), [[0.0; lanes]; 3])
  for slot, holding in @holdings {
    for at, vector in vectors {
      batch[slot][at / lanes][at % lanes] = @blend.scale(slot) * vector[holding]
    }
  }

  batch
}

// Takes the sample's product with the scaled vector, by slot.
inline fn Correlations.shrink_product(
  self,
  vector: [F64],
  from_sample: fn(Size) -> F64,
) -> List<F64> {
  from_others = @blend.times(@holdings.map(holding => vector[holding]), from_sample)
  var product = copy vector
  for slot, holding in @holdings { product[holding] += from_others[slot] }
  product
}

// Multiplies by the rows and columns of just these holdings.
pub fn Correlations.times_among(self, holdings: [Size], vector: [F64]) -> List<F64> {
  require vector.size == holdings.size

  var whole = List.filled(@slots.size, 0.0)
  for at, holding in holdings { whole[holding] = vector[at] }
  product = @times(whole)
  holdings.map(holding => product[holding])
}

// Which pairs of holdings are closely correlated, and which holdings haven't been taken yet.
pub type Links {
  correlations: read Correlations,
  tiles: List<List<u64>>,  // By band and column, with a byte for each row and a bit for each cell.
  left: List<u8>,          // By band, with a bit for each slot.
}

// Links the pairs whose correlation is at least `least`. All of `among` have to have slots.
pub fn Correlations.links(self, least: F64, among: [Int]) -> Links {
  var left = List.filled(@sample.band_count(), u8(0))
  for holding in among {
    slot = @slots[holding] else panic("a holding with any risk has a slot")
    left[slot / lanes] |= u8(1) << (slot % lanes)
  }

  tiles = parallel.filled_by(left.size, band => @link_band(band, least))
  Links { correlations: self, tiles, left }
}

simd fn Correlations.link_band(self, band: Size, least: F64) -> List<u64> {
  var links = List.filled(band + 1, u64(0))
  for column, edit bits in links {
    tile = @sample.tile(band, column)
    for row in 0..lanes {
      cells = @blend.cells(band * lanes + row, column, tile[row])
      var found: u64 = 0
      for k in 0..lanes {
        found |= if cells[k] >= least { u64(1) << k } else { 0 }
      }

      bits |= found << (lanes * row)
    }
  }

  links
}

// Takes a holding and all that are linked to it, and makes them the `members`. Returns false if it
// has been taken already.
pub fn Links.take_linked(edit self, holding: Size, edit members: List<Size>) -> Bool {
  slot = @correlations.slots[holding] else return false
  (own_band, lane) = (slot / lanes, slot % lanes)
  if @left[own_band] & (u8(1) << lane) == 0 { return false }

  members.clear()
  members.push(holding)
  @left[own_band] ^= u8(1) << lane
  for band, edit left in @left {
    linked = if band <= own_band {
      u8.wrap(@tiles[own_band][band] >> (lanes * lane))
    } else {
      column_of(@tiles[band][own_band], lane)
    }

    var taken = u64(linked & left)
    left &= ~linked
    while taken != 0 {
      members.push(@correlations.holdings[band * lanes + masks.first_set_bit(taken)])
      taken = masks.clear_first_set_bit(taken)
    }
  }

  true
}

// Returns one bit of each byte. The multiplication moves them all to the top byte.
inline fn column_of(bits: u64, lane: Size) -> u8 {
  u8((((bits >> lane) & 0x0101_0101_0101_0101) *% 0x0102_0408_1020_4080) >> 56)
}
