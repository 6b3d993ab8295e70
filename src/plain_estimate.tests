// The plain way to estimate covariances, with every holding's series written out in full.
import math
import ./cholesky
import ./history { Period, min_returns }
import ./matrix { Matrix }

const max_common_correlation = 0.99
const min_volatility = 1e-9
const prior_periods = 5.0

pub data Estimate {
  volatilities: List<F64>,
  correlations: Matrix,
  steadied: Matrix,  // What they'd be if no link were close.
  shrinkage: F64,
  common_correlation: F64,
}

pub fn estimate(periods: [Period]) -> Estimate {
  require periods.size >= min_returns

  all_series = all_series_of(periods)
  volatilities = all_series.map(one => one.volatility)
  moves = all_series.map(one => scaled(one.whole, 1.0 / max(length_of(one.whole), one.least)))
  sample = Matrix.filled_by(moves.size, (a, b) => math.dot(moves[a], moves[b]))
  (shrinkage, common_correlation) = choose_shrinkage(sample, all_series)
  steadied = Matrix.filled_by(sample.size, (a, b) => {
    if a == b { return 1.0 }
    if volatilities[a] == 0.0 or volatilities[b] == 0.0 { return 0.0 }
    (1.0 - shrinkage) * sample.at(a, b) + shrinkage * common_correlation
  })

  closeness = List.filled_by(sample.size, a => {
    if shrinkage > 0.05 { closeness_of(a, sample, all_series) } else { 0.0 }
  })

  market = market_parts(sample, volatilities)
  correlations = Matrix.filled_by(sample.size, (a, b) => {
    if a == b or volatilities[a] == 0.0 or volatilities[b] == 0.0 { return steadied.at(a, b) }
    if closeness[a] == 0.0 and closeness[b] == 0.0 { return steadied.at(a, b) }

    var rest = sample.at(a, b) - market[a] * market[b], common = shrinkage - 0.05
    for i in [a, b] {
      rest *= (1.0 - shrinkage + closeness[i] * (shrinkage - 0.05)).sqrt()
      common *= closeness[i] * market[i] + (1.0 - closeness[i]) * common_correlation.sqrt()
    }

    rest + (1.0 - shrinkage) * market[a] * market[b] + common + 0.05 * common_correlation
  })

  Estimate { volatilities, correlations, steadied, shrinkage, common_correlation }
}

// Returns how far each holding moves with the sum of them all.
fn market_parts(sample: Matrix, volatilities: [F64]) -> List<F64> {
  sums = List.filled_by(sample.size, a => {
    if volatilities[a] == 0.0 { 0.0 } else { math.sum(sample.row(a)) - sample.at(a, a) + 1.0 }
  })

  scaled(sums, 1.0 / (math.sum(sums) + 1.0).sqrt())
}

// Returns how far a holding's link counts, with the founder or the newer one that looks closest.
fn closeness_of(a: Size, sample: Matrix, all: [Series]) -> F64 {
  first = all.filter(one => one.volatility > 0.0).map(one => one.start).min() else return 0.0
  counted = List.filled_by(all.size, i => i).filter(i => {
    all[i].volatility > 0.0 and all[i].count() >= if all[i].start == first { 36.0 } else { 100.0 }
  })

  var closeness = 0.0
  for is_founder in [true, false] {
    others = counted.filter(i => i != a and (all[i].start == first) == is_founder)
    b = others.max_by(i => sample.at(a, i).abs()) else continue
    if not counted.has(a) or sample.at(a, b).abs() <= 0.7 { continue }

    count = all[a].seen.size - max(all[a].start, all[b].start)
    link = math.dot(last_standardized(all[a].seen, count), last_standardized(all[b].seen, count))
    (from, to) = ((0.7).atanh() + 0.5 / F64(count).sqrt(), (0.87).atanh())
    closeness = max(closeness, (min(link.abs(), 0.87).atanh() - from) / (to - from))
  }

  closeness
}

// Returns how far to shrink the correlations, and toward what.
fn choose_shrinkage(sample: Matrix, all: [Series]) -> (F64, F64) {
  by_age = all.filter(one => one.volatility > 0.0).sorted_by(one => (one.start, one.volatility))
  risky = by_age.size
  if risky < 2 { return (0.0, 0.0) }

  // These are over every ordered pair of different holdings. One with no risk adds 0.
  pairs = F64(risky * (risky - 1))
  var sum = 0.0, squares = 0.0
  for row in 0..sample.size {
    below = sample.row(row)[..row]
    sum += 2.0 * math.sum(below)
    squares += 2.0 * math.dot(below, below)
  }

  common = (sum / pairs).clamp(0.0, max_common_correlation)
  var spread = squares - 2.0 * common * sum + pairs * common * common
  length = F64(by_age[0].seen.size)
  var products = squared_products(by_age.map(one => one.moves))
  settled = by_age.filter(one => one.count() >= 100.0)
  if settled.any(one => one.start > by_age[0].start) {
    spread -= squared_products(settled.map(one => one.moves)) - products_if_whole(settled)
    spread -= 2.0 * settled.map(one => one.luck).sum()
    products = products_if_whole(by_age)
  }

  noise = (products - squares / length) * length / (length - 1.0)

  // Some shrinkage is always kept, since it's what makes the matrix positive definite.
  shrinkage = if noise >= spread or spread <= 0.0 { 1.0 } else { max(noise / spread, 1.0 / length) }
  (shrinkage, common)
}

// Returns the sum of (a × b)² over every period and every ordered pair of different series. Keeping
// a running sum of squares does that without visiting the pairs.
fn squared_products(moves: [List<F64>]) -> F64 {
  length = moves[0].size
  var earlier = List.filled(length, 0.0), sums = List.filled(length, 0.0)
  for one in moves {
    row = one[..length]
    for at in 0..length {
      square = row[at] * row[at]
      sums[at] += square * earlier[at]
      earlier[at] += square
    }
  }

  2.0 * math.sum(sums)
}

// Estimates what the squared products would be if no history started later than the first.
fn products_if_whole(by_age: [Series]) -> F64 {
  founders = by_age.filter(one => one.start == by_age[0].start)
  var total = squared_products(founders.map(one => one.seen))
  for older in founders.size..by_age.size {
    one = by_age[older]
    var usual = 0.0, together = 0.0
    for other in by_age[..older] {
      for at in one.start..one.seen.size {
        square = other.count() * other.seen[at].powi(2)
        usual += square / one.count()
        together += square * one.seen[at].powi(2)
      }
    }

    factor = if usual > 1e-18 { together / usual } else { 1.0 }
    total += 2.0 * factor * F64(older) / by_age[0].count()
  }

  total
}

// `seen` has a mean of 0 and a length of 1, and zeros before its start. It's all zeros if the
// volatility is 0, as it is for returns that never vary or are too few to tell. `moves` is extended
// back by the market alone, and `whole` by its peers too. If that's shorter than `least`, the rest
// is related to nothing.
data Series {
  start: Size,
  volatility: F64,
  seen: List<F64>,
  moves: List<F64>,
  whole: List<F64>,
  least: F64 = 1.0,
  luck: F64 = 0.0,  // What the errors of its fit add to its squared correlations.
}

fn Series.count(self) -> F64 { F64(@seen.size - @start) }

fn all_series_of(periods: [Period]) -> List<Series> {
  require periods.size > 0

  var all = List.filled_by(periods[0].returns.size(), holding => Series.of(periods, holding))
  starts = all.map(one => one.start)
  risky = List.filled_by(all.size, i => i).filter(i => all[i].volatility > 0.0)
  by_age = risky.sorted_by(i => (starts[i], all[i].volatility))

  // Each holding is compared with the market of those that have longer histories.
  zeros = List.filled(periods.size, 0.0)
  var market = Market { observed: zeros, extended: zeros, whole: zeros }, older = List<Series>()
  for group in by_age.chunks_by(i => starts[i]) {
    before = copy market
    for i in group {
      edit one = all[i]
      if before.members > 0 {
        one.extend_back(before, periods.size - older[0].start)
        if periods.size - one.start >= 100 { one.follow_peers(older) }
      }

      market.add(one)
      older.push(one)
    }
  }

  all
}

// The sum of some holdings' moves, both as they were seen and with their histories extended.
type Market { members: Int = 0, observed: List<F64>, extended: List<F64>, whole: List<F64> }

fn Market.add(edit self, member: Series) {
  // Fewer moves have to be larger to reach a length of 1, and this undoes that.
  known_fraction = F64(member.seen.size - member.start) / F64(member.seen.size)
  add_scaled(edit @observed, member.seen, known_fraction.sqrt())
  add_scaled(edit @extended, member.moves, 1.0)
  add_scaled(edit @whole, member.whole, 1.0)
  @members += 1
}

fn Series.of(periods: [Period], holding: Size) -> Series {
  var known = periods.filter_map(period => period.returns.at(holding))
  start = periods.size - known.size
  var moves = List.filled(periods.size, 0.0)
  if known.size < min_returns { return Series.new(start, 0.0, moves) }

  mean = known.sum() / F64(known.size)
  subtract_mean(edit known)
  volatility = normalize(edit known) / F64(known.size - 1).sqrt()
  if volatility < min_volatility * max(mean, 1.0) { return Series.new(start, 0.0, moves) }

  moves[start..].copy_from(known)
  Series.new(start, volatility, moves)
}

fn Series.new(start: Size, volatility: F64, seen: List<F64>) -> Series {
  Series { start, volatility, seen, moves: seen, whole: seen }
}

// Zeros before its start would make a newer holding look unrelated to the rest, and so safer than
// it is. Instead, the part of it that follows the market follows it through the whole history.
fn Series.extend_back(edit self, market: Market, longest: Int) {
  var whole = copy market.extended, recent = copy market.observed[@start..]
  clear_rounding(edit whole)
  market_length = normalize(edit whole)
  usual_correlation = market_length / F64(market.members)
  subtract_mean(edit recent)
  clear_rounding(edit recent)
  _ = normalize(edit recent)

  seen = math.dot(@moves[@start..], recent)
  count = F64(recent.size)
  correlation = (count * seen + prior_periods * usual_correlation) / (count + prior_periods)

  add_scaled(edit @moves[@start..], recent, -seen)
  clear_rounding(edit @moves)
  is_market = normalize(edit @moves) == 0.0
  own_part = max(1.0 - correlation * correlation, 0.0).sqrt()
  own = scaled(@moves, own_part)
  both = List.filled_by(own.size, at => correlation * whole[at] + own[at])
  length = if is_market { 1.0 } else { length_of(both) }
  trust = min(count / min(20.0, F64(longest) / 2.0), 1.0).sqrt()
  @moves = scaled(own, trust / length)
  @whole = @moves
  add_scaled(edit @moves, whole, correlation / length)

  if market_length > 0.0 {
    add_scaled(edit @whole, market.whole, correlation / (market_length * length))
  }
}

// With enough returns, it follows the founders' market and the older holdings that explain it best.
fn Series.follow_peers(edit self, older: [Series]) {
  founders = older.filter(one => one.start == older[0].start)
  var sum = List.filled(@seen.size, 0.0)
  for one in founders { add_scaled(edit sum, one.seen, 1.0) }
  sum_length = normalize(edit sum)
  if sum_length < 1e-3 * F64(founders.size) { sum.fill(0.0) }

  count = @seen.size - @start
  (window, most) = if count >= 250 { (250, 10.0) } else { (100, 4.0) }
  wanted = most * (1.0 - (F64(count) / F64(@seen.size - older[0].start)).sqrt())
  var followed: List<Series> = [Series.new(0, 1.0, sum)]
  var left = List.filled_by(older.size, i => i)
  for round in 0..2 {
    (_, rest) = regress(@seen, followed, window)
    missed = older.map(one => math.dot(rest, last_standardized(one.seen, window)).abs())
    own = last_standardized(@seen, window)
    closeness = older.map(one => math.dot(own, last_standardized(one.seen, window)).abs())
    scores = if round == 0 { closeness } else { missed }
    left.sort_by(i => 1e-13 * F64(i) - scores[i])  // A tie goes to the older.
    var taken = 0.0
    while taken < wanted and left.first() is some(best) and scores[best] > 1e-12 {
      if missed[best] < 3.0 * length_of(rest) / F64(window).sqrt() {
        @luck += (missed[best] * F64(window) / @count()).powi(2)
          * (1.0 - @count() / older[best].count())
      }

      followed.push(older[left.remove(0)])
      taken += 1.0
    }
  }

  if followed.size > 1 { @least = 0.01 }

  (weights, rest) = regress(@seen, followed, count)
  error = math.dot(rest, rest) * (1.0 / @count() - 1.0 / older[0].count())
  @luck += error * sum_length * sum_length / F64(founders.size)
  @whole = List.filled(@start, 0.0) + rest
  for k, one in followed { add_scaled(edit @whole, one.whole, weights[k]) }
}

// Returns the weights that best fit the last `count` moves, and what they leave.
fn regress(moves: [F64], followed: [Series], count: Size) -> (List<F64>, List<F64>) {
  var rest = last_standardized(moves, count)
  others = followed.map(one => last_standardized(one.seen, count))
  products = Matrix.filled_by(others.size, (a, b) => math.dot(others[a], others[b]))
  factor = cholesky.factor(products, others.map(_ => 0.01)) else panic("it's definite")
  weights = factor.solve(others.map(other => math.dot(other, rest)))
  for k, other in others { add_scaled(edit rest, other, -weights[k]) }
  (weights, rest)
}

fn last_standardized(moves: [F64], count: Size) -> List<F64> {
  var last = copy moves[moves.size - count..]
  subtract_mean(edit last)
  if normalize(edit last) < 1e-9 { last.fill(0.0) }
  last
}

fn clear_rounding(edit moves: [F64]) {
  if length_of(moves) < 1e-7 { moves.fill(0.0) }
}

fn length_of(vector: [F64]) -> F64 { math.dot(vector, vector).sqrt() }

fn scaled(values: [F64], factor: F64) -> List<F64> { values.map(value => factor * value) }

fn add_scaled(edit sums: [F64], values: [F64], factor: F64) {
  require sums.size == values.size

  for at, value in values { sums[at] += factor * value }
}

fn subtract_mean(edit values: [F64]) {
  mean = math.sum(values) / F64(values.size)
  for edit value in values { value -= mean }
}

// Scales a vector to a length of 1, unless it's all zeros, and returns the length that it had.
fn normalize(edit vector: [F64]) -> F64 {
  length = math.dot(vector, vector).sqrt()
  if length > 0.0 {
    for edit item in vector { item /= length }
  }

  length
}
