// One holding's returns, put on a common scale.
import math
import ./history { Period }

// Any variation below this is the rounding of a constant return.
const min_volatility = 1e-9

// `moves` has a mean of 0 and a length of 1, so the dot product of two is their correlation. It's
// all zeros if the volatility is 0.
pub data Series { volatility: F64, moves: List<F64> }

pub fn Series.of(periods: [Period], holding: Size) -> Series {
  var moves = periods.map(period => period.returns[holding])
  subtract_mean(edit moves)
  volatility = normalize(edit moves) / F64(moves.size - 1).sqrt()
  if volatility < min_volatility {
    return Series { volatility: 0.0, moves: List.filled(periods.size, 0.0) }
  }

  Series { volatility, moves }
}

fn subtract_mean(edit values: [F64]) {
  mean = math.sum(values) / F64(values.size)
  for edit value in values { value -= mean }
}

// Scales a vector to a length of 1, unless it's all zeros, and returns the length that it had.
fn normalize(edit vector: [F64]) -> F64 {
  length = math.dot(vector, vector).sqrt()
  if length > 0.0 {
    for edit item in vector { item /= length }
  }

  length
}
