// The plain way to estimate covariances, with every holding's series written out in full.
import math
import ./history { Period, min_returns }
import ./matrix { Matrix }

const max_common_correlation = 0.99
const min_volatility = 1e-9
const prior_periods = 5.0

pub data Estimate {
  volatilities: List<F64>,
  correlations: Matrix,
  shrinkage: F64,
  common_correlation: F64,
}

pub fn estimate(periods: [Period]) -> Estimate {
  require periods.size >= min_returns

  all_series = all_series_of(periods)
  volatilities = all_series.map(one => one.volatility)
  var moves = List<List<F64>>()
  for one in take all_series { moves.push(take one.moves) }

  sample = Matrix.filled_by(moves.size, (a, b) => math.dot(moves[a], moves[b]))
  (shrinkage, common_correlation) = choose_shrinkage(sample, moves, volatilities)
  correlations = Matrix.filled_by(sample.size, (a, b) => {
    if a == b { return 1.0 }
    if volatilities[a] == 0.0 or volatilities[b] == 0.0 { return 0.0 }
    (1.0 - shrinkage) * sample.at(a, b) + shrinkage * common_correlation
  })

  Estimate { volatilities, correlations, shrinkage, common_correlation }
}

// Returns how far to shrink the correlations, and toward what.
fn choose_shrinkage(sample: Matrix, moves: [List<F64>], volatilities: [F64]) -> (F64, F64) {
  risky = volatilities.count(volatility => volatility > 0.0)
  if risky < 2 { return (0.0, 0.0) }

  // These are over every ordered pair of different holdings. One with no risk adds 0.
  pairs = F64(risky * (risky - 1))
  var sum = 0.0, squares = 0.0
  for row in 0..sample.size {
    below = sample.row(row)[..row]
    sum += 2.0 * math.sum(below)
    squares += 2.0 * math.dot(below, below)
  }

  common = (sum / pairs).clamp(0.0, max_common_correlation)
  spread = squares - 2.0 * common * sum + pairs * common * common
  length = F64(moves[0].size)
  noise = (squared_products(moves) - squares / length) * length / (length - 1.0)

  // Some shrinkage is always kept, since it's what makes the matrix positive definite.
  shrinkage = if noise >= spread or spread <= 0.0 { 1.0 } else { max(noise / spread, 1.0 / length) }
  (shrinkage, common)
}

// Returns the sum of (a × b)² over every period and every ordered pair of different series. Keeping
// a running sum of squares does that without visiting the pairs.
fn squared_products(moves: [List<F64>]) -> F64 {
  length = moves[0].size
  var earlier = List.filled(length, 0.0), sums = List.filled(length, 0.0)
  for one in moves {
    row = one[..length]
    for at in 0..length {
      square = row[at] * row[at]
      sums[at] += square * earlier[at]
      earlier[at] += square
    }
  }

  2.0 * math.sum(sums)
}

// `moves` has a mean of 0 and a length of 1, so the dot product of two is their correlation. It's
// all zeros if the volatility is 0, as it is for returns that never vary or are too few to tell.
data Series { start: Size, volatility: F64, moves: List<F64> }

fn all_series_of(periods: [Period]) -> List<Series> {
  require periods.size > 0

  var all = List.filled_by(periods[0].returns.size(), holding => Series.of(periods, holding))
  starts = all.map(one => one.start)
  risky = List.filled_by(all.size, i => i).filter(i => all[i].volatility > 0.0)

  // Each holding is compared with the market of those that have longer histories.
  zeros = List.filled(periods.size, 0.0)
  var market = Market { observed: zeros, extended: zeros }
  for group in risky.sorted_by(i => starts[i]).chunks_by(i => starts[i]) {
    older = copy market
    for i in group { market.add(edit all[i], older) }
  }

  all
}

// The sum of some holdings' moves, both as they were seen and with their histories extended.
type Market { members: Int = 0, observed: List<F64>, extended: List<F64> }

fn Market.add(edit self, edit member: Series, older: Market) {
  // Fewer moves have to be larger to reach a length of 1, and this undoes that.
  known_fraction = F64(member.moves.size - member.start) / F64(member.moves.size)
  add_scaled(edit @observed, member.moves, known_fraction.sqrt())

  if older.members > 0 { member.extend_back(older) }
  add_scaled(edit @extended, member.moves, 1.0)
  @members += 1
}

fn Series.of(periods: [Period], holding: Size) -> Series {
  var known = periods.filter_map(period => period.returns.at(holding))
  start = periods.size - known.size
  var moves = List.filled(periods.size, 0.0)
  if known.size < min_returns { return Series { start, volatility: 0.0, moves } }

  subtract_mean(edit known)
  volatility = normalize(edit known) / F64(known.size - 1).sqrt()
  if volatility < min_volatility { return Series { start, volatility: 0.0, moves } }

  moves[start..].copy_from(known)
  Series { start, volatility, moves }
}

// Zeros before its start would make a newer holding look unrelated to the rest, and so safer than
// it is. Instead, the part of it that follows the market follows it through the whole history.
fn Series.extend_back(edit self, market: Market) {
  var whole = copy market.extended, recent = copy market.observed[@start..]
  usual_correlation = normalize(edit whole) / F64(market.members)
  subtract_mean(edit recent)
  _ = normalize(edit recent)

  seen = math.dot(@moves[@start..], recent)
  count = F64(recent.size)
  correlation = (count * seen + prior_periods * usual_correlation) / (count + prior_periods)

  add_scaled(edit @moves[@start..], recent, -seen)
  _ = normalize(edit @moves)
  own_part = max(1.0 - correlation * correlation, 0.0).sqrt()
  for at, move in whole { @moves[at] = correlation * move + own_part * @moves[at] }
  _ = normalize(edit @moves)
}

fn add_scaled(edit sums: [F64], values: [F64], factor: F64) {
  require sums.size == values.size

  for at, value in values { sums[at] += factor * value }
}

fn subtract_mean(edit values: [F64]) {
  mean = math.sum(values) / F64(values.size)
  for edit value in values { value -= mean }
}

// Scales a vector to a length of 1, unless it's all zeros, and returns the length that it had.
fn normalize(edit vector: [F64]) -> F64 {
  length = math.dot(vector, vector).sqrt()
  if length > 0.0 {
    for edit item in vector { item /= length }
  }

  length
}
