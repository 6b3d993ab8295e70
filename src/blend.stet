// Turns the sample's correlations into the estimated ones.
//
// A holding's moves are its part in the market, plus the rest. Shrinkage scales both down, and
// makes up the difference with a common move and with moves that are related to nothing. A holding
// with a close link keeps more of its rest, and takes its own part in the common move, so a mirror
// image stays one. Every holding is still a sum of moves, so the matrix is still positive definite.
import math
import ./closeness { Closeness }
import ./symmetric { Symmetric, Vector, lanes }

// Two holdings with close links are shrunk only this far, which can't move their link by 0.1.
pub const close_shrinkage = 0.05

// Returns how far one holding is shrunk, if the others are shrunk by `usual`.
pub fn own_shrinkage(usual: F64, closeness: Closeness) -> F64 {
  if closeness == 0.0 or usual <= close_shrinkage { return usual }

  close_shrinkage + (1.0 - closeness) * (usual - close_shrinkage)
}

// A correlation is the sample's, times `kept` and both slots' scales, plus `added`, plus each
// factor's weight times both their loadings. The lists have a vector for each band.
pub type Blend { kept: F64, scales: List<Vector>, added: F64, factors: List<Factor> = [] }

data Factor { weight: F64, loadings: List<Vector> }

// For two slots with no closeness, this comes to (1 − shrinkage) × sample + shrinkage × common.
pub fn Blend.new(sample: Symmetric, closeness: [Closeness], shrinkage: F64, common: F64) -> Blend {
  size = sample.size
  if shrinkage <= close_shrinkage or closeness.all(one => one == 0.0) {
    return Blend {
      kept: 1.0 - shrinkage,
      scales: by_band(size, _ => 1.0),
      added: shrinkage * common,
    }
  }

  // The market is the sum of all the moves. Those may cancel, so its length gets 1 more, squared.
  sums = sample.times(List.filled(size, 1.0)).map(sum => sum + 1.0)
  length = (math.sum(sums) + 1.0).sqrt()
  market = sums.map(sum => sum / length)
  scales = closeness.map(one => (1.0 - own_shrinkage(shrinkage, one)).sqrt())
  in_common = by_band(size, i => closeness[i] * market[i] + (1.0 - closeness[i]) * common.sqrt())
  Blend {
    kept: 1.0,
    scales: by_band(size, i => scales[i]),
    added: close_shrinkage * common,
    factors: [
      // The first two take the market out of the scaled moves, and put it back as usual.
      Factor { weight: -1.0, loadings: by_band(size, i => scales[i] * market[i]) },
      Factor { weight: 1.0 - shrinkage, loadings: by_band(size, i => market[i]) },
      Factor { weight: shrinkage - close_shrinkage, loadings: in_common },
    ],
  }
}

fn by_band(size: Size, of_slot: fn(Size) -> F64) -> List<Vector> {
  var vectors = List.filled(size.ceil_div(lanes), [0.0; lanes])
  for slot in 0..size { vectors[slot / lanes][slot % lanes] = of_slot(slot) }
  vectors
}

inline fn item(vectors: [Vector], slot: Size) -> F64 { vectors[slot / lanes][slot % lanes] }

pub inline fn Blend.scale(self, slot: Size) -> F64 { item(@scales, slot) }

// Takes the sample's cell for two different slots.
pub fn Blend.cell(self, a: Size, b: Size, sampled: F64) -> F64 {
  var cell = @kept * (@scale(a) * @scale(b)) * sampled + @added
  for factor in @factors {
    cell += factor.weight * (item(factor.loadings, a) * item(factor.loadings, b))
  }

  cell
}

// Does the same for one slot and a whole band.
pub inline fn Blend.cells(self, slot: Size, band: Size, sampled: Vector) -> Vector {
  var cells = [0.0; lanes]
  (scale, scales) = (@scale(slot), @scales[band])
  for k in 0..lanes { cells[k] = @kept * (scale * scales[k]) * sampled[k] + @added }
  for factor in @factors {
    (loading, loadings) = (item(factor.loadings, slot), factor.loadings[band])
    for k in 0..lanes { cells[k] += factor.weight * (loading * loadings[k]) }
  }

  cells
}

// Returns the product of a vector with all but the diagonal, given the sample's product with the
// vector times the scales.
pub inline fn Blend.times(self, vector: [F64], from_sample: fn(Size) -> F64) -> List<F64> {
  total = math.sum(vector)
  var product = List.filled_by(vector.size, slot => {
    @kept * @scale(slot) * from_sample(slot) + @added * (total - vector[slot])
  })

  for factor in @factors {
    parts = List.filled_by(vector.size, slot => item(factor.loadings, slot) * vector[slot])
    along = math.sum(parts)
    for slot, part in parts {
      product[slot] += factor.weight * item(factor.loadings, slot) * (along - part)
    }
  }

  product
}
