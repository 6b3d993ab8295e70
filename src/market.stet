// The market that older holdings make, which a newer one is taken to follow before it starts.
import math
import ./history { Period }
import ./sweep
import ./symmetric { lanes }

// A newer holding is taken to follow the market as others do, until it shows otherwise. That guess
// counts as much as this many returns, so a few lucky ones can't pass it off as a perfect hedge.
const prior_periods = 5.0

// With fewer returns than this, two holdings' own moves can match by luck. So they count only in
// proportion, and the rest of the holding's risk is taken to be related to nothing. In a short
// history, half the founders' returns are enough, since shrinkage then allows for as much luck.
const trusted_periods = 20.0

// A holding's moves are written out in full if its pull would make them from terms larger than
// this. Rounding errors grow as the square of that, as when the older holdings mirror each other.
const max_terms = 100.0

// Below this, the older holdings stood still.
const min_mean_square = 1e-18

// Moves start with a length of 1. If they cancel to less than this, what's left is mostly rounding.
const min_length = 1e-7

// One period's moves, added up. `pairs` is the sum of (a × b)² over pairs of different holdings.
data Totals { sum: F64, squares: F64, pairs: F64 }

// What one pass over some periods finds: the founders' totals, and each newer holding's returns
// less its mean, one holding after another, if it has started by the end.
pub type Survey { totals: List<Totals>, newer: List<F64> }

// A founder's move is its return less its mean, times its weight. The others have no weight.
pub simd fn Survey.of(periods: [Period], means: [F64], weights: [F64], by_age: [Size]) -> Survey {
  late = by_age[..by_age.partition_point(i => periods.last()?.returns.at(i) is not none)]
  var padded = copy weights
  var totals = List<Totals>()
  var newer = List.filled(late.size * periods.size, 0.0)
  padded.grow_to(weights.size.round_up(2 * lanes), 0.0)
  sweep.each_change(periods, means, changes => {
    for at, holding in late { newer[at * periods.size + totals.size] = changes[holding] }
    totals.push(Totals.of(changes, padded))
  })

  Survey { totals, newer }
}

inline fn Totals.of(changes: [F64], weights: [F64]) -> Totals {
  // A running sum of squares gives the sum over pairs without visiting them.
  var sums = [0.0; 2 * lanes], squares = [0.0; 2 * lanes], pairs = [0.0; 2 * lanes]
  for at in 0..changes.size by 2 * lanes {
    (some_changes, some_weights) = (changes[at..at + 2 * lanes], weights[at..at + 2 * lanes])
    for k in 0..2 * lanes {
      move = some_changes[k] * some_weights[k]
      sums[k] += move
      pairs[k] = (move * move).mul_add(squares[k], pairs[k])
      squares[k] += move * move
    }
  }

  var total = Totals { sum: 0.0, squares: 0.0, pairs: 0.0 }
  for k in 0..2 * lanes {
    total.sum += sums[k]
    total.pairs += squares[k].mul_add(total.squares, pairs[k])
    total.squares += squares[k]
  }

  total
}

pub data Peer { slot: Size, weight: F64 }

// A holding that starts late. Its moves are the sum of the first `members` slots' moves, times
// `pull`, plus its peers' moves, times their weights, plus its `own`, which are from the period
// `since` on. So the periods before that needn't be multiplied.
pub data Newer {
  start: Size,
  since: Size,
  own: List<F64>,
  members: Size = 0,
  pull: F64 = 0.0,
  peers: List<Peer> = [],
}

// Returns the newer holding at this position, as it was seen.
pub simd fn Newer.of(surveys: [Survey], position: Size, start: Size, scale: F64) -> Newer {
  var own = List<F64>(), first = 0
  own.reserve_exact(surveys.sum(survey => survey.totals.size) - start)
  for survey in surveys {
    size = survey.totals.size
    if start < first + size {
      own.extend(survey.newer.chunk(position, size)[max(start - first, 0)..])
    }

    first += size
  }

  for edit move in own { move *= scale }
  Newer { start, since: start, own }
}

// The sum of some holdings' moves, both as they were seen and with their histories extended.
pub type Market {
  members: Int,
  start: Size,
  terms: F64,  // How large the terms of `extended` can be, before they cancel.
  observed: List<F64>,
  extended: List<F64>,
  squares: List<F64>,
  pairs: List<F64>,
  seen_squares: List<F64>,  // Of the moves as they were seen, with a mean square of 1 each.
  // What `squared_products` would be if every member had started with the founders.
  pub readonly products_if_whole: F64,
  whole: List<F64>,  // The rest are scratch space.
  recent: List<F64>,
  moves: List<F64>,
}

// The founders all start at the period `start`.
pub fn Market.of(surveys: [Survey], members: Int, start: Size) -> Market {
  founders = surveys.flat_map(survey => survey.totals)
  extended = founders.map(total => total.sum)
  pairs = founders.map(total => total.pairs)
  factor = known_scale(start, founders.size)
  Market {
    members,
    start,
    terms: F64(members),
    observed: extended.map(sum => factor * sum),
    squares: founders.map(total => total.squares),
    seen_squares: founders.map(total => F64(founders.size - start) * total.squares),
    products_if_whole: 2.0 * math.sum(pairs),
    pairs,
    whole: extended,
    recent: extended,
    moves: extended,
    extended,
  }
}

// Fewer moves have to be larger to reach a length of 1, and this undoes that.
fn known_scale(start: Size, length: Size) -> F64 { (F64(length - start) / F64(length)).sqrt() }

pub fn Market.sum(self) -> [F64] { @extended }

pub fn Market.squared_products(self) -> F64 { 2.0 * math.sum(@pairs) }

// Adds holdings that are in order of age, and newer than all the members.
pub fn Market.add_all(edit self, edit newer: [Newer]) {
  var done = 0
  while done < newer.size {
    count = newer[done..].partition_point(one => one.start == newer[done].start)
    @add(edit newer[done..done + count])
    done += count
  }
}

// Adds holdings that start together, later than all the members, and extends their moves back.
//
// Zeros before its start would make a newer holding look unrelated to the rest, and so safer than
// it is. Instead, the part of it that follows the market follows it through the whole history.
simd fn Market.add(edit self, edit group: [Newer]) {
  for at, one in group { @add_seen_squares(one.own, @members + at) }

  start = group[0].start
  @whole.copy_from(@extended)
  whole_length = normalize(edit @whole)
  usual_correlation = whole_length / F64(@members)
  edit recent = @recent[start..]
  recent.copy_from(@observed[start..])
  subtract_mean(edit recent)
  _ = normalize(edit recent)

  (count, older, older_terms) = (F64(recent.size), @members, @terms)
  trust = min(count / min(trusted_periods, F64(@moves.size - @start) / 2.0), 1.0).sqrt()
  for edit one in group {
    add_scaled(edit @observed[start..], one.own, known_scale(start, @moves.size))
    seen = math.dot(one.own, recent)
    correlation = (count * seen + prior_periods * usual_correlation) / (count + prior_periods)

    add_scaled(edit one.own, recent, -seen)
    own_part = max(1.0 - correlation * correlation, 0.0).sqrt()
    has_own = normalize(edit one.own, own_part) > 0.0
    scale(@whole, correlation, edit @moves)
    add_scaled(edit @moves[start..], one.own, 1.0)

    // A copy of the market has no moves of its own, so the rest of its risk is related to nothing.
    length = if has_own { normalize(edit @moves) } else { 1.0 }
    if trust < 1.0 and length > 0.0 {
      add_scaled(edit @moves[start..], one.own, (trust - 1.0) / length)
    }

    add_moves(@moves, edit @extended, edit @squares, edit @pairs)
    @members += 1

    pull = correlation / (whole_length * length)
    terms = pull.abs() * older_terms + own_part / length
    if terms <= max_terms {
      for edit move in one.own { move *= trust / length }
      (one.members, one.pull) = (older, pull)
      @terms += terms
    } else {
      (one.since, one.own) = (@start, copy @moves[@start..])
      @terms += 1.0
    }
  }
}

// A pair's squared products add up to 1 over the number of periods, and to more if their large
// moves come together. How much more is measured on the periods that were seen.
inline fn Market.add_seen_squares(edit self, moves: [F64], older: Int) {
  count = F64(moves.size)
  edit squares = @seen_squares[@seen_squares.size - moves.size..]
  usual = math.sum(squares) / count
  together = math.sum_of_pairs(moves, squares, (move, square) => move * move * square)
  for at, move in moves { squares[at] += count * move * move }

  factor = if usual > min_mean_square { together / usual } else { 1.0 }
  @products_if_whole += 2.0 * factor * F64(older) / F64(@moves.size - @start)
}

inline fn scale(values: [F64], factor: F64, edit out: [F64]) {
  require out.size == values.size

  for at, value in values { out[at] = factor * value }
}

inline fn add_moves(moves: [F64], edit sums: [F64], edit squares: [F64], edit pairs: [F64]) {
  require sums.size == moves.size, squares.size == moves.size, pairs.size == moves.size

  for at, move in moves {
    sums[at] += move
    pairs[at] += move * move * squares[at]
    squares[at] += move * move
  }
}

inline fn add_scaled(edit sums: [F64], values: [F64], factor: F64) {
  require sums.size == values.size

  for at, value in values { sums[at] += factor * value }
}

inline fn subtract_mean(edit values: [F64]) {
  mean = math.sum(values) / F64(values.size)
  for edit value in values { value -= mean }
}

// Scales moves to the wanted length, and returns the length that they had. If they're only
// rounding, it clears them and returns 0.
inline fn normalize(edit moves: [F64], wanted: F64 = 1.0) -> F64 {
  length = math.dot(moves, moves).sqrt()
  if length < min_length {
    moves.fill(0.0)
    return 0.0
  }

  factor = wanted / length
  for edit move in moves { move *= factor }
  length
}
