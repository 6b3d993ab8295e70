// The market that older holdings make, which a newer one is taken to follow before it starts.
import math
import ./history { Period }
import ./symmetric { lanes }

// A newer holding is taken to follow the market as others do, until it shows otherwise. That guess
// counts as much as this many returns, so a few lucky ones can't pass it off as a perfect hedge.
const prior_periods = 5.0

// One period's moves, added up. `pairs` is the sum of (a × b)² over pairs of different holdings.
data Totals { sum: F64, squares: F64, pairs: F64 }

// What one pass over some periods finds: the founders' totals, and each newer holding's returns
// less its mean, one holding after another.
pub type Survey { totals: List<Totals>, newer: List<F64> }

// A founder's move is its return less its mean, times its weight. The others have no weight.
pub simd fn Survey.of(periods: [Period], means: [F64], weights: [F64], late: [Size]) -> Survey {
  var padded = copy weights
  var totals = List<Totals>()
  var newer = List.filled(late.size * periods.size, 0.0)
  padded.grow_to(weights.size.round_up(2 * lanes), 0.0)
  history.each_change(periods, means, changes => {
    for at, holding in late { newer[at * periods.size + totals.size] = changes[holding] }
    totals.push(Totals.of(changes, padded))
  })

  Survey { totals, newer }
}

inline fn Totals.of(changes: [F64], weights: [F64]) -> Totals {
  // A running sum of squares gives the sum over pairs without visiting them.
  var sums = [0.0; 2 * lanes], squares = [0.0; 2 * lanes], pairs = [0.0; 2 * lanes]
  for at in 0..changes.size by 2 * lanes {
    (some_changes, some_weights) = (changes[at..at + 2 * lanes], weights[at..at + 2 * lanes])
    for k in 0..2 * lanes {
      move = some_changes[k] * some_weights[k]
      sums[k] += move
      pairs[k] = (move * move).mul_add(squares[k], pairs[k])
      squares[k] += move * move
    }
  }

  var total = Totals { sum: 0.0, squares: 0.0, pairs: 0.0 }
  for k in 0..2 * lanes {
    total.sum += sums[k]
    total.pairs += squares[k].mul_add(total.squares, pairs[k])
    total.squares += squares[k]
  }

  total
}

// Returns the moves of the newer holding at this position, with zeros before its start.
pub simd fn moves_of(surveys: [Survey], position: Size, start: Size, scale: F64) -> List<F64> {
  var moves = List<F64>()
  moves.reserve_exact(surveys.sum(survey => survey.totals.size))
  for survey in surveys {
    moves.extend(survey.newer.chunk(position, survey.totals.size))
  }

  for edit move in moves[start..] { move *= scale }
  moves
}

// The sum of some holdings' moves, both as they were seen and with their histories extended.
pub type Market {
  members: Int,
  observed: List<F64>,
  extended: List<F64>,
  squares: List<F64>,
  pairs: List<F64>,
  whole: List<F64>,  // This and `recent` are scratch space.
  recent: List<F64>,
}

// The founders all start at the period `start`.
pub fn Market.of(surveys: [Survey], members: Int, start: Size) -> Market {
  founders = surveys.flat_map(survey => survey.totals)
  extended = founders.map(total => total.sum)
  factor = known_scale(start, founders.size)
  Market {
    members,
    observed: extended.map(sum => factor * sum),
    squares: founders.map(total => total.squares),
    pairs: founders.map(total => total.pairs),
    whole: extended,
    recent: extended,
    extended,
  }
}

// Fewer moves have to be larger to reach a length of 1, and this undoes that.
fn known_scale(start: Size, length: Size) -> F64 { (F64(length - start) / F64(length)).sqrt() }

pub fn Market.squared_products(self) -> F64 { 2.0 * math.sum(@pairs) }

// Adds holdings that start together, later than all the members, and extends their moves back.
//
// Zeros before its start would make a newer holding look unrelated to the rest, and so safer than
// it is. Instead, the part of it that follows the market follows it through the whole history.
pub simd fn Market.add(edit self, edit group: [List<F64>], start: Size) {
  @whole.copy_from(@extended)
  usual_correlation = normalize(edit @whole) / F64(@members)
  edit recent = @recent[start..]
  recent.copy_from(@observed[start..])
  subtract_mean(edit recent)
  _ = normalize(edit recent)

  count = F64(recent.size)
  for edit moves in group {
    add_scaled(edit @observed[start..], moves[start..], known_scale(start, moves.size))
    seen = math.dot(moves[start..], recent)
    correlation = (count * seen + prior_periods * usual_correlation) / (count + prior_periods)

    add_scaled(edit moves[start..], recent, -seen)
    own_part = max(1.0 - correlation * correlation, 0.0).sqrt()
    _ = normalize(edit moves[start..], own_part)
    add_scaled(edit moves, @whole, correlation)
    _ = normalize(edit moves)
    add_moves(moves, edit @extended, edit @squares, edit @pairs)
    @members += 1
  }
}

inline fn add_moves(moves: [F64], edit sums: [F64], edit squares: [F64], edit pairs: [F64]) {
  require sums.size == moves.size, squares.size == moves.size, pairs.size == moves.size

  for at, move in moves {
    sums[at] += move
    pairs[at] += move * move * squares[at]
    squares[at] += move * move
  }
}

inline fn add_scaled(edit sums: [F64], values: [F64], factor: F64) {
  require sums.size == values.size

  for at, value in values { sums[at] += factor * value }
}

inline fn subtract_mean(edit values: [F64]) {
  mean = math.sum(values) / F64(values.size)
  for edit value in values { value -= mean }
}

// Scales a vector to the wanted length, unless it's all zeros, and returns the length that it had.
inline fn normalize(edit vector: [F64], wanted: F64 = 1.0) -> F64 {
  length = math.dot(vector, vector).sqrt()
  if length > 0.0 {
    factor = wanted / length
    for edit item in vector { item *= factor }
  }

  length
}
