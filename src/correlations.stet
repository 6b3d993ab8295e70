// The matrix of correlations. It keeps the sample's, and shrinks them as they're used.
import math
import parallel
import ./symmetric { Batch, Symmetric, batch_size, lanes }

// This is positive definite. A holding with no risk has no slot, and is related to no other.
pub type Correlations {
  sample: Symmetric,     // By slot, with 0 on the diagonal.
  holdings: List<Size>,  // The holding in each slot.
  slots: List<Size?>,
  pub readonly shrinkage: F64,  // How far the correlations are moved, from 0 to 1.
  pub readonly common: F64,     // What they're moved toward.
}

// `count` is the number of holdings, with or without slots.
pub fn Correlations.new(
  take sample: Symmetric,
  take holdings: List<Size>,
  count: Size,
  shrinkage: F64,
  common: F64,
) -> Correlations {
  require holdings.size == sample.size

  var slots: List<Size?> = List.filled(count, none)
  for slot, holding in holdings { slots[holding] = slot }
  Correlations { sample, holdings, slots, shrinkage, common }
}

pub fn Correlations.into_sample(take self) -> Symmetric { take @sample }

pub fn Correlations.at(self, a: Size, b: Size) -> F64 {
  if a == b { return 1.0 }

  (some(row), some(column)) = (@slots[a], @slots[b]) else return 0.0
  (1.0 - @shrinkage) * @sample.at(row, column) + @shrinkage * @common
}

pub fn Correlations.times(self, vector: [F64]) -> List<F64> {
  require vector.size == @slots.size

  from_sample = @sample.times(@holdings.map(holding => vector[holding]))
  @shrink_product(vector, slot => from_sample[slot])
}

// Passes each vector's position and product to `finish`, on all cores, and returns its results.
pub inline fn Correlations.times_each<T: Owned>(
  self,
  vectors: [List<F64>],
  finish: pure fn(Size, List<F64>) -> T,
) -> List<T> {
  require vectors.size <= batch_size

  from_sample = @sample.times_batch(@batch_of(vectors))
  parallel.filled_by(vectors.size, at => finish(at, @shrink_product(vectors[at], slot => {
    from_sample[slot / lanes][slot % lanes][at / lanes][at % lanes]
  })))
}

fn Correlations.batch_of(self, vectors: [List<F64>]) -> List<Batch> {
  var batch = List.filled(@holdings.size.round_up(lanes), [[0.0; lanes]; 3])
  for slot, holding in @holdings {
    for at, vector in vectors { batch[slot][at / lanes][at % lanes] = vector[holding] }
  }

  batch
}

// Takes the sample's product with the vector, by slot.
inline fn Correlations.shrink_product(
  self,
  vector: [F64],
  from_sample: fn(Size) -> F64,
) -> List<F64> {
  total = math.sum_of(@holdings, holding => vector[holding])
  (kept, added) = (1.0 - @shrinkage, @shrinkage * @common)
  var product = copy vector
  for slot, holding in @holdings {
    product[holding] += kept * from_sample(slot) + added * (total - vector[holding])
  }

  product
}

// Multiplies by the rows and columns of just these holdings.
pub fn Correlations.times_among(self, holdings: [Size], vector: [F64]) -> List<F64> {
  require vector.size == holdings.size

  var whole = List.filled(@slots.size, 0.0)
  for at, holding in holdings { whole[holding] = vector[at] }
  product = @times(whole)
  holdings.map(holding => product[holding])
}
