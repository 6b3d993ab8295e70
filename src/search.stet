// Looks for the lots that come closest to the targets, within any limits.
import parallel
import ./aim { Aim }
import ./dips { Dip }
import ./fitting
import ./margins
import ./pinning
import ./risk { Targets }
import ./room { Range, Setting }
import ./space { Space }
import ./starts

// Only this many dips are rounded to lots. The deepest may all be too narrow for that, so one of
// them is where the earlier list leads.
const max_dips = 4

// Among up to this many holdings it's quick to try every pair, which pays if the smallest trade of
// one is at least this part of the portfolio.
const max_swapped = 12
const min_coarse_part = 0.001
const max_swaps = 20

// There's a second look if whole lots end more than a fifth of a point above the deepest dip.
const max_rounding_loss = 0.002

// It also descends within tighter limits, each from this many times fewer starts.
const fewer_starts = 16
const max_tighter_dips = 2

// Among more holdings than this, there's only time for every other limit, from one start.
const max_searched_widely = 300

// It tries every pair among more holdings, and from several lists if the holdings are few.
const max_swapped_again = 24
const min_swapped_lists = 4
const max_swapped_pairs = 600  // Over all the lists.

// Returns the lots to trade, if any come clearly closer than `now`. `earlier` has what each holding
// would be worth after the list that this one may replace.
pub fn best_lots(setting: Setting, earlier: [F64], now: F64) -> List<Int>? {
  space = try Space.of(setting, earlier)
  ranges = space.ranges
  coarse = min_coarse_part * F64(setting.held.total_value())
  has_swaps = ranges.size <= max_swapped
    and ranges.any(range => F64(range.min_lots) * range.lot_value() >= coarse)
  found = dips.deepest(space.regions, space.starts, max_dips)
  var ways = found
    .filter_map(dip => Way.toward(dip.aim, setting))
    .map(way => if has_swaps { way.after_swaps(ranges, setting) } else { way })

  // Within limits, a list that's near its targets isn't worth more time. Without any, it's only a
  // poor list that calls for a search, and what's found has to be the closest to judge that by.
  reached = min(ways.map(way => way.distance).min() else now, now)
  if setting.limits.is_empty() or not margins.is_near_targets(now, reached) {
    ways.append(second_look(space, found, reached))
  }

  // The ways that trade less come first, and a later one has to be clearly better to win.
  var best: List<Int>? = none, lowest = now
  for way in ways.sorted_by(way => way.traded) {
    if margins.is_clearly_closer(way.distance, lowest) { (best, lowest) = (way.lots, way.distance) }
  }

  best
}

// Returns more ways, if there's a dip that's much deeper than whole lots have `reached`.
fn second_look(space: Space, first_dips: [Dip], reached: F64) -> List<Way> {
  var found = copy first_dips
  var few = copy space.starts[1..].first_items(space.starts.size.ceil_div(fewer_starts))
  if starts.without_calm(space.setting, space.ranges) is some(start) {
    found.append(dips.deepest(space.regions, [start], 1))
    few.insert(0, start)
  }

  if not found.any(dip => reached > dip.distance + max_rounding_loss) { return [] }

  // The deepest dips may put nearly all the money in a deposit or a hedge, and leave too little of
  // the rest for whole lots. Tighter limits stop a descent short of that.
  var tighter = space.regions[0].tighter()
  if space.ranges.size > max_searched_widely {
    tighter = List.filled_by(tighter.size.ceil_div(2), at => tighter[tighter.size - 1 - 2 * at])
    few.truncate(1)
  }

  wider =
    parallel.filled_by(tighter.size, at => dips.deepest(tighter[at..=at], few, max_tighter_dips))
  rounded_with_care(space, found + wider.flat_map(more => more))
}

// Rounds each dip with its coarsest lots first, and then tries swaps from the closest results.
fn rounded_with_care(space: Space, found: [Dip]) -> List<Way> {
  Space { setting, ranges, .. } = space
  var ways = parallel
    .map(found, dip => Way.toward(pinning.settle(dip.region, ranges, dip.aim.changes), setting))
    .filter_map(way => way)
  if ranges.size > max_swapped_again { return ways }

  // With only a few lots, the best list needn't be near any dip, so the starts make up the number.
  count = max(max_swapped_pairs / (ranges.size * ranges.size), min_swapped_lists)
  ways.sort_by(way => way.distance)
  ways.dedup_by(way => way.distance.bits())
  for start in space.starts.first_items(max(count - ways.size, 0)) {
    if Way.toward(Aim.even(start), setting) is some(way) { ways.push(way) }
  }

  ways + ways.first_items(count).map(way => way.after_swaps(ranges, setting))
}

// Lots for every holding, the value that they trade, and the distance that they'd leave.
data Way { lots: List<Int>, traded: F64, distance: F64 }

fn Way.toward(aim: Aim, setting: Setting) -> Way? {
  Setting { held, covariance, .. } = setting
  lots = try fitting.fit(aim, setting)
  (before, after) = (held.values(), held.values_after(lots))
  Way {
    traded: List.filled_by(lots.size, i => (after[i] - before[i]).abs()).sum(),
    distance: Targets.of(held.holdings, covariance).distance(risk.measure(covariance, after)),
    lots,
  }
}

// The nearest lots needn't be the closest. So this moves money from one holding to another, a lot
// at a time, for as long as that comes clearly closer.
fn Way.after_swaps(self, ranges: [Range], setting: Setting) -> Way {
  var best = copy self
  for _ in 0..max_swaps {
    swaps = parallel.filled_by(ranges.size * ranges.size, pair => {
      Way.toward(try best.swap(ranges, pair / ranges.size, pair % ranges.size), setting)
    })

    closest = swaps.filter_map(way => way).min_by(way => way.distance) else break
    if not margins.is_clearly_closer(closest.distance, best.distance) { break }

    best = closest
  }

  best
}

// Aims to move the least money that both holdings can trade. Returns none if they have no room.
fn Way.swap(self, ranges: [Range], from: Size, to: Size) -> Aim? {
  (giver, taker) = (ranges[from], ranges[to])
  (given, taken) = (@lots[giver.at], @lots[taker.at])
  if from == to or given <= giver.lowest or taken >= taker.highest { return none }

  amount = max(
    F64(given - giver.at_most(given - 1)) * giver.lot_value(),
    F64(taker.next_after(taken) - taken) * taker.lot_value(),
  )

  var changes = ranges.map(range => F64(@lots[range.at]) * range.lot_value())
  changes[from] -= amount
  changes[to] += amount
  Aim.even(changes)
}
