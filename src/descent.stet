// Walks downhill on the distance from the targets, within any limits, as if there were no lots.
//
// The solver's balance may be out of reach, or round badly, or break a limit, so this works on the
// distance itself. It's the projected gradient method, with Barzilai and Borwein's step lengths.
// The distance isn't convex, so where it ends depends on where it starts.
import math
import ./aim { Aim, mix }
import ./covariance { Covariance }
import ./risk { Targets }
import ./room { Range, Setting }

const max_steps = 300
const max_stiffenings = 10

// It stops once this many steps together have gained less than a hundredth of what a report shows.
const steps_compared = 10
const least_progress = 1e-6

const half_a_cent = 0.005

// Tighter limits to try, as parts of what's free to trade.
const tighter_sales: List<F64> = [0.05, 0.1, 0.2, 0.3, 0.45, 0.6, 0.75, 0.88]
const tighter_weights: List<F64> = [0.03, 0.06, 0.12, 0.25, 0.5, 0.75, 0.9]

// The changes in value that are allowed, with an item for each tradable holding.
pub type Region {
  covariance: read Covariance,
  shares: List<F64?>,  // This and `today` have an item for every holding.
  today: List<F64>,
  holdings: List<Size>,
  lows: List<F64>,
  highs: List<F64>,
  cash: F64,
  allowance: F64,
  may_keep_cash: Bool,
}

// Cash may be kept only if every holding is full, so that's a region of its own. Returns none if
// there's no such list.
pub fn Region.of(setting: Setting, ranges: [Range], may_keep_cash: Bool) -> Region? {
  from setting

  lows = ranges.map(
    range => F64(if may_keep_cash { range.full } else { range.allowed.lowest }) * range.lot_value()
  )
  highs = ranges.map(range => F64(range.highest) * range.lot_value())
  (cash, allowance) = (F64(setting.held.cash), F64(setting.allowance()))
  sales = min(math.sum_of(lows, low => max(-low, 0.0)), allowance)
  if may_keep_cash and math.sum_of(lows, low => max(low, 0.0)) > cash + sales { return none }

  Region {
    covariance: setting.covariance,
    shares: Targets.of(setting.held.holdings, setting.covariance).shares,
    today: setting.held.values(),
    holdings: ranges.map(range => range.at),
    lows,
    highs,
    cash,
    allowance,
    may_keep_cash,
  }
}

// Returns whether the allowance covers the sales that have to be made, and the money the purchases.
fn Region.is_possible(self) -> Bool {
  sales = min(math.sum_of(@lows, low => max(-low, 0.0)), @allowance)
  math.sum_of(@highs, high => max(-high, 0.0)) <= @allowance + half_a_cent
    and math.sum_of(@lows, low => max(low, 0.0)) <= @cash + sales + half_a_cent
}

// Allows a holding only this change. Returns false, and does nothing, if that would leave no list.
pub fn Region.pin(edit self, i: Size, change: F64) -> Bool {
  before = (@lows[i], @highs[i])
  (@lows[i], @highs[i]) = (change, change)
  if @is_possible() { return true }

  (@lows[i], @highs[i]) = before
  false
}

// Returns parts of this region, as tighter limits on sales or on purchases would leave them.
pub fn Region.tighter(self) -> List<Region> {
  values = @holdings.map(i => @today[i])
  by_sales = tighter_sales.map(part => Region { ..self, allowance: part * values.sum() })
  by_weights = tighter_weights.map(part => {
    most = part * (values.sum() + @cash)
    highs = List.filled_by(values.size, i => min(@highs[i], max(most - values[i], 0.0)))
    Region { ..self, highs }
  })

  by_sales.filter(region => region.allowance < @allowance and region.is_possible())
    + by_weights.filter(region => region.highs != @highs and math.sum(region.highs) >= @cash)
}

// Returns the allowed changes that are nearest to an aim. One level keeps the sales within the
// allowance, and another spends the cash.
fn Region.nearest(self, aim: Aim) -> List<F64> {
  (most_sold, least_sold) = (@lows.map(low => min(low, 0.0)), @highs.map(high => min(high, 0.0)))
  sales = aim.adding_up_to(-@allowance, most_sold, least_sold)
  floors = List.filled_by(sales.size, i => if @lows[i] > 0.0 { @lows[i] } else { sales[i] })
  if @may_keep_cash {
    unspent = aim.changes_at(0.0, floors, @highs)
    if math.sum(unspent) <= @cash { return unspent }
  }

  aim.adding_up_to(@cash, floors, @highs)
}

// The marginals are each holding's covariance with the portfolio, for each unit of its value.
data Point { values: List<F64>, marginals: List<F64>, shared: F64, distance: F64 }

fn Region.point(self, take values: List<F64>, take marginals: List<F64>) -> Point {
  var shared = 0.0, squares = 0.0
  for i, share in @shares {
    if share is not none { shared += values[i] * marginals[i] }
  }

  for i, share in @shares {
    if share is some(wanted) {
      squares += (values[i] * marginals[i] / shared - wanted).powi(2)
    }
  }

  distance = if shared > 0.0 { squares.sqrt() } else { F64.infinity() }
  Point { values, marginals, shared, distance }
}

fn Region.point_at(self, changes: [F64]) -> Point {
  var values = copy @today
  for at, i in @holdings { values[i] += changes[at] }
  @point(values, @covariance.times(values))
}

// Returns the slopes of half the squared distance, and gives that roughly match how it curves. If
// the risk to share isn't above 0, the slopes lead toward more of it.
fn Region.aim_at(self, point: Point) -> Aim {
  Point { values, marginals, shared, .. } = point
  volatilities = @covariance.volatilities
  var gaps = List.filled(values.size, 0.0), overlap = 0.0, exposure = 0.0, count = 0.0
  for i, share in @shares {
    wanted = share else continue
    carried = values[i] * marginals[i] / shared
    gaps[i] = carried - wanted
    overlap += gaps[i] * carried
    exposure += (values[i] * volatilities[i]).powi(2)
    count += 1.0
  }

  // These are the slopes by each holding's part of the variance.
  scale = if shared > 0.0 { shared } else { exposure + 1.0 }
  pulls = List.filled_by(values.size, i => {
    if @shares[i] is none {
      0.0
    } else if shared > 0.0 {
      (gaps[i] - overlap) / scale
    } else {
      -1.0 / scale
    }
  })

  through_others = @covariance.times(List.filled_by(values.size, i => pulls[i] * values[i]))
  Aim {
    changes: @holdings.map(i => values[i] - @today[i]),
    slopes: @holdings.map(i => pulls[i] * marginals[i] + through_others[i]),
    gives: @holdings.map(i => {
      variance = volatilities[i].powi(2)
      own = marginals[i].abs() + values[i] * variance
      scale * scale / (own * own + variance * max(exposure, scale) / max(count, 1.0))
    }),
  }
}

// Returns an aim that has these changes' gives, but no slopes to pull it away from them.
pub fn Region.aim_to_stay(self, changes: [F64]) -> Aim {
  Aim { ..@aim_at(@point_at(changes)), slopes: List.filled(changes.size, 0.0) }
}

// Starts from the allowed changes that are nearest to these. Returns the aim where it ends, and the
// distance there.
pub fn Region.descend(self, take start: List<F64>) -> (Aim, F64) {
  @descend_from(Aim.even(start), max_steps)
}

// Starts from the allowed changes that are nearest to an aim, and takes at most this many steps.
pub fn Region.descend_from(self, start: Aim, steps: Int) -> (Aim, F64) {
  var point = @point_at(@nearest(start)), length = 1.0
  var aim = @aim_at(point), distances: List<F64> = [point.distance]
  for step in 0..steps {
    point = @step(point, @point_at(@nearest(aim.with_more_give(length)))) else break
    next = @aim_at(point)
    length = next_length(aim, next, length)
    aim = next

    distances.push(point.distance)
    earlier = distances.get(step + 1 - steps_compared) else continue
    if not (earlier - point.distance > least_progress) { break }
  }

  // Unless it has reached the bottom, the slopes still pull, and rounding mustn't follow them
  // uphill.
  for _ in 0..max_stiffenings {
    if not (@point_at(@nearest(aim)).distance > point.distance + least_progress) { break }

    for edit give in aim.gives { give *= 0.1 }
  }

  (aim, point.distance)
}

// Takes some steps from these changes toward the least risk. The deepest dip is often a narrow one
// among well-hedged mixes, which a descent from elsewhere steps over.
pub fn Region.calmed(self, take start: List<F64>, steps: Int) -> List<F64> {
  if steps == 0 { return start }

  gives = @holdings.map(i => @covariance.volatilities[i].powi(-2))
  var aim = Aim { changes: @nearest(Aim.even(start)), slopes: [], gives }
  var from = @point_at(aim.changes)
  for _ in 0..steps {
    aim.slopes = @holdings.map(i => from.marginals[i])
    ahead = @nearest(aim)
    to = @point_at(ahead)

    // On the way there, the variance is a parabola.
    moved = List.filled_by(to.values.size, i => to.values[i] - from.values[i])
    (fall, rise) = (-math.dot(moved, from.marginals), math.dot(moved, to.marginals))
    if not (fall > 0.0) { break }

    fraction = fall / (fall + max(rise, 0.0))
    aim.changes = mix(aim.changes, ahead, fraction)
    from = @between(from, to, fraction)
  }

  take aim.changes
}

// Goes as much of the way as comes closer, halving it until some does.
fn Region.step(self, from: Point, to: Point) -> Point? {
  if not from.distance.is_finite() { return to }

  var fraction = 1.0
  while fraction > 1e-9 {
    between = @between(from, to, fraction)
    if between.distance < from.distance { return between }
    fraction /= 2.0
  }

  none
}

fn Region.between(self, from: Point, to: Point, fraction: F64) -> Point {
  @point(mix(from.values, to.values, fraction), mix(from.marginals, to.marginals, fraction))
}

// Compares how much the slopes rose over the last step with what the gives would have it.
fn next_length(before: Aim, after: Aim, length: F64) -> F64 {
  var expected = 0.0, rise = 0.0
  for i, give in after.gives {
    moved = after.changes[i] - before.changes[i]
    expected += moved * moved / give
    rise += moved * (after.slopes[i] - before.slopes[i])
  }

  min(if rise > 0.0 { expected / rise } else { 10.0 * length }, 1e6)
}
