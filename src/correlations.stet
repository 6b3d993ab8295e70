// The matrix of correlations. It keeps the sample's, and shrinks them as they're used.
import math
import ./symmetric { Symmetric }

// This is positive definite. A holding with no risk has no slot, and is related to no other.
pub type Correlations {
  sample: Symmetric,     // By slot, with 0 on the diagonal.
  holdings: List<Size>,  // The holding in each slot.
  slots: List<Size?>,
  pub readonly shrinkage: F64,  // How far the correlations are moved, from 0 to 1.
  pub readonly common: F64,     // What they're moved toward.
}

// `count` is the number of holdings, with or without slots.
pub fn Correlations.new(
  take sample: Symmetric,
  take holdings: List<Size>,
  count: Size,
  shrinkage: F64,
  common: F64,
) -> Correlations {
  require holdings.size == sample.size

  var slots: List<Size?> = List.filled(count, none)
  for slot, holding in holdings { slots[holding] = slot }
  Correlations { sample, holdings, slots, shrinkage, common }
}

pub fn Correlations.into_sample(take self) -> Symmetric { take @sample }

pub fn Correlations.at(self, a: Size, b: Size) -> F64 {
  if a == b { return 1.0 }

  (some(row), some(column)) = (@slots[a], @slots[b]) else return 0.0
  (1.0 - @shrinkage) * @sample.at(row, column) + @shrinkage * @common
}

pub fn Correlations.times(self, vector: [F64]) -> List<F64> {
  require vector.size == @slots.size

  by_slot = @holdings.map(holding => vector[holding])
  total = math.sum(by_slot)
  var product = copy vector
  for slot, from_sample in @sample.times(by_slot) {
    from_common = @common * (total - by_slot[slot])
    product[@holdings[slot]] += (1.0 - @shrinkage) * from_sample + @shrinkage * from_common
  }

  product
}

// Multiplies by the rows and columns of just these holdings.
pub fn Correlations.times_among(self, holdings: [Size], vector: [F64]) -> List<F64> {
  require vector.size == holdings.size

  var whole = List.filled(@slots.size, 0.0)
  for at, holding in holdings { whole[holding] = vector[at] }
  product = @times(whole)
  holdings.map(holding => product[holding])
}
