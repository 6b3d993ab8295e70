// Each holding's returns, put on a common scale and a common span of time.
import math
import parallel
import ./history { Period, min_returns }

// Any variation below this is the rounding of a constant return.
const min_volatility = 1e-9

// A newer holding is taken to follow the market as others do, until it shows otherwise. That guess
// counts as much as this many returns, so a few lucky ones can't pass it off as a perfect hedge.
const prior_periods = 5.0

// `moves` has a mean of 0 and a length of 1, so the dot product of two is their correlation. It's
// all zeros if the volatility is 0, as it is for returns that never vary or are too few to tell.
pub data Series { start: Size, volatility: F64, moves: List<F64> }

pub fn of_all(periods: [Period]) -> List<Series> {
  require periods.size > 0

  var all = parallel.filled_by(periods[0].returns.size(), holding => Series.of(periods, holding))
  starts = all.map(one => one.start)
  risky = List.filled_by(all.size, i => i).filter(i => all[i].volatility > 0.0)

  // Each holding is compared with the market of those that have longer histories.
  zeros = List.filled(periods.size, 0.0)
  var market = Market { observed: zeros, extended: zeros }
  for group in risky.sorted_by(i => starts[i]).chunks_by(i => starts[i]) {
    older = copy market
    for i in group { market.add(edit all[i], older) }
  }

  all
}

// The sum of some holdings' moves, both as they were seen and with their histories extended.
type Market { members: Int = 0, observed: List<F64>, extended: List<F64> }

fn Market.add(edit self, edit member: Series, older: Market) {
  // Fewer moves have to be larger to reach a length of 1, and this undoes that.
  known_fraction = F64(member.moves.size - member.start) / F64(member.moves.size)
  add_scaled(edit @observed, member.moves, known_fraction.sqrt())

  if older.members > 0 { member.extend_back(older) }
  add_scaled(edit @extended, member.moves, 1.0)
  @members += 1
}

fn Series.of(periods: [Period], holding: Size) -> Series {
  var known = periods.filter_map(period => period.returns.at(holding))
  start = periods.size - known.size
  var moves = List.filled(periods.size, 0.0)
  if known.size < min_returns { return Series { start, volatility: 0.0, moves } }

  subtract_mean(edit known)
  volatility = normalize(edit known) / F64(known.size - 1).sqrt()
  if volatility < min_volatility { return Series { start, volatility: 0.0, moves } }

  moves[start..].copy_from(known)
  Series { start, volatility, moves }
}

// Zeros before its start would make a newer holding look unrelated to the rest, and so safer than
// it is. Instead, the part of it that follows the market follows it through the whole history.
fn Series.extend_back(edit self, market: Market) {
  var whole = copy market.extended, recent = copy market.observed[@start..]
  usual_correlation = normalize(edit whole) / F64(market.members)
  subtract_mean(edit recent)
  _ = normalize(edit recent)

  seen = math.dot(@moves[@start..], recent)
  count = F64(recent.size)
  correlation = (count * seen + prior_periods * usual_correlation) / (count + prior_periods)

  add_scaled(edit @moves[@start..], recent, -seen)
  _ = normalize(edit @moves)
  own_part = max(1.0 - correlation * correlation, 0.0).sqrt()
  for at, move in whole { @moves[at] = correlation * move + own_part * @moves[at] }
  _ = normalize(edit @moves)
}

fn add_scaled(edit sums: [F64], values: [F64], factor: F64) {
  require sums.size == values.size

  for at, value in values { sums[at] += factor * value }
}

fn subtract_mean(edit values: [F64]) {
  mean = math.sum(values) / F64(values.size)
  for edit value in values { value -= mean }
}

// Scales a vector to a length of 1, unless it's all zeros, and returns the length that it had.
fn normalize(edit vector: [F64]) -> F64 {
  length = math.dot(vector, vector).sqrt()
  if length > 0.0 {
    for edit item in vector { item /= length }
  }

  length
}
