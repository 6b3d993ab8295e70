// Looks for the lots that come closest to the targets, within any limits.
import parallel
import random
import ./aim { Aim }
import ./descent { Region }
import ./fitting
import ./margins
import ./pinning
import ./risk { Targets }
import ./room { Range, Setting }
import ./goals as balance

// A descent can end in a dip that isn't the deepest, most of all among a few holdings that hedge
// each other. So it's repeated from scattered starts, and from more of them if they're quick.
const max_scattered = 400
const max_scattered_holdings = 6000  // Over all the starts.

// The starts take turns at how many steps they first take toward the least risk.
const calming_steps: List<Int> = [0, 0, 30, 3, 0, 10]

// Only this many of the deepest dips are rounded to lots. They may all be too narrow for that, so
// the one that the goals lead to is rounded too.
const max_dips = 3

// Among up to this many holdings it's quick to try every pair, which pays if the smallest trade of
// one is at least this part of the portfolio.
const max_swapped = 12
const min_coarse_part = 0.001
const max_swaps = 20

// A holding is calm if its volatility is below this part of the tradable holdings' average.
const max_calm_part = 0.05

// There's a second look if whole lots end more than a fifth of a point above the deepest dip.
const max_rounding_loss = 0.002

// It also descends within tighter limits, each from this many times fewer starts.
const fewer_starts = 16
const max_tighter_dips = 1

// Among more holdings than this, there's only time for every other limit, from one start.
const max_searched_widely = 300

// It tries every pair among more holdings, and from several lists if the holdings are few.
const max_swapped_again = 24
const min_swapped_lists = 4
const max_swapped_pairs = 600  // Over all the lists.

// Returns the lots to trade, if any come clearly closer than `now`. `goals` has what each holding
// would be worth with no limits.
pub fn best_lots(setting: Setting, goals: [F64], now: F64) -> List<Int>? {
  ranges = setting.ranges(setting.highest_total())
  if ranges.is_empty() or not setting.can_sell_enough(ranges) { return none }

  coarse = min_coarse_part * F64(setting.held.total_value())
  has_swaps = ranges.size <= max_swapped
    and ranges.any(range => F64(range.min_lots) * range.lot_value() >= coarse)
  regions = [false, true].filter_map(may_keep_cash => Region.of(setting, ranges, may_keep_cash))
  starts = starts_for(setting, ranges, goals)
  dips = deepest_dips(regions, starts, max_dips)
  var ways = dips
    .filter_map(dip => Way.toward(dip.aim, setting))
    .map(way => if has_swaps { way.after_swaps(ranges, setting) } else { way })

  // Within limits, a list that's near its targets isn't worth more time. Without any, it's only a
  // poor list that calls for a search, and what's found has to be the closest to judge that by.
  reached = min(ways.map(way => way.distance).min() else now, now)
  if setting.limits.is_empty() or not margins.is_near_targets(now, reached) {
    ways.append(second_look(dips, reached, regions, starts, ranges, setting))
  }

  // The ways that trade less come first, and a later one has to be clearly better to win.
  var best: List<Int>? = none, lowest = now
  for way in ways.sorted_by(way => way.traded) {
    if margins.is_clearly_closer(way.distance, lowest) { (best, lowest) = (way.lots, way.distance) }
  }

  best
}

// Where a descent ends, and the region that it kept to.
data Dip { region: Region, aim: Aim, distance: F64 }

// Returns the dip that the first start leads to, and this many of the deepest others.
fn deepest_dips(regions: [Region], starts: [List<F64>], count: Size) -> List<Dip> {
  var dips = List<Dip>()
  for region in regions {
    ends = parallel.filled_by(starts.size, at => {
      region.descend(region.calmed(starts[at], calming_steps[at % calming_steps.size]))
    })

    // Of the ends that are as deep as each other, this keeps the first.
    for (aim, distance) in take ends {
      if not dips.any(dip => (dip.distance - distance).abs() < 1e-5) {
        dips.push(Dip { region, aim, distance })
      }
    }
  }

  dips[1..].sort_by(dip => dip.distance)
  dips.truncate(1 + count)
  dips
}

// Returns more ways, if there's a dip that's much deeper than whole lots have `reached`.
fn second_look(
  first_dips: [Dip],
  reached: F64,
  regions: [Region],
  starts: [List<F64>],
  ranges: [Range],
  setting: Setting,
) -> List<Way> {
  var dips = copy first_dips, few = copy starts[1..].first_items(starts.size.ceil_div(fewer_starts))
  if start_without_calm(setting, ranges) is some(start) {
    dips.append(deepest_dips(regions, [start], 0))
    few.insert(0, start)
  }

  if not dips.any(dip => reached > dip.distance + max_rounding_loss) { return [] }

  // The deepest dips may put nearly all the money in a deposit or a hedge, and leave too little of
  // the rest for whole lots. Tighter limits stop a descent short of that.
  var tighter = regions[0].tighter()
  if ranges.size > max_searched_widely {
    tighter = List.filled_by(tighter.size.ceil_div(2), at => tighter[tighter.size - 1 - 2 * at])
    few.truncate(1)
  }

  wider =
    parallel.filled_by(tighter.size, at => deepest_dips(tighter[at..=at], few, max_tighter_dips))
  rounded_with_care(dips + wider.flat_map(found => found), starts, ranges, setting)
}

// Rounds each dip with its coarsest lots first, and then tries swaps from the closest results.
fn rounded_with_care(
  dips: [Dip],
  starts: [List<F64>],
  ranges: [Range],
  setting: Setting,
) -> List<Way> {
  var ways = parallel
    .map(dips, dip => Way.toward(pinning.settle(dip.region, ranges, dip.aim.changes), setting))
    .filter_map(way => way)
  if ranges.size > max_swapped_again { return ways }

  // With only a few lots, the best list needn't be near any dip, so the starts make up the number.
  count = max(max_swapped_pairs / (ranges.size * ranges.size), min_swapped_lists)
  ways.sort_by(way => way.distance)
  ways.dedup_by(way => way.distance.bits())
  for start in starts.first_items(max(count - ways.size, 0)) {
    if Way.toward(Aim.even(start), setting) is some(way) { ways.push(way) }
  }

  ways + ways.first_items(count).map(way => way.after_swaps(ranges, setting))
}

// Returns changes to start from: to the goals, none at all, and the scattered ones.
fn starts_for(setting: Setting, ranges: [Range], goals: [F64]) -> List<List<F64>> {
  today = ranges.map(range => F64(range.holding.value()))
  budget = today.sum() + F64(setting.held.cash)
  var starts: List<List<F64>> = [
    List.filled_by(ranges.size, i => goals[ranges[i].at] - today[i]),
    List.filled(ranges.size, 0.0),
  ]

  // The seed is fixed, so the same files always get the same trades.
  var rng = random.new(1)
  for _ in 0..min(max_scattered, max_scattered_holdings / ranges.size) {
    // The mixes range from even to lopsided, and some favor the calm holdings.
    (spread, calm) = (3.0 * rng.float(), 2.0 * rng.float())
    weights = ranges.map(range => {
      (spread * rng.normal()).exp() / setting.covariance.volatilities[range.at].pow(calm)
    })

    scale = budget / weights.sum()
    reach = min(2.0 * rng.float(), 1.0)
    starts.push(List.filled_by(ranges.size, i => reach * (scale * weights[i] - today[i])))
  }

  starts
}

// If there are calm holdings, returns the changes that leave them alone and balance the others.
// Descents from elsewhere can miss that mix, since a deposit is an easier way to lower the risk.
fn start_without_calm(setting: Setting, ranges: [Range]) -> List<F64>? {
  volatilities = setting.covariance.volatilities
  least = max_calm_part * ranges.map(range => volatilities[range.at]).sum() / F64(ranges.size)
  calm = ranges.map(range => Int(range.at)).filter(i => volatilities[i] < least)
  if calm.is_empty() { return none }

  balanced = balance.find(setting.held.with_locked(calm), setting.covariance).values
  ranges.map(range => balanced[range.at].map(value => value - F64(range.holding.value())) else 0.0)
}

// Lots for every holding, the value that they trade, and the distance that they'd leave.
data Way { lots: List<Int>, traded: F64, distance: F64 }

fn Way.toward(aim: Aim, setting: Setting) -> Way? {
  Setting { held, covariance, .. } = setting
  lots = try fitting.fit(aim, setting)
  (before, after) = (held.values(), held.values_after(lots))
  Way {
    traded: List.filled_by(lots.size, i => (after[i] - before[i]).abs()).sum(),
    distance: Targets.of(held.holdings, covariance).distance(risk.measure(covariance, after)),
    lots,
  }
}

// The nearest lots needn't be the closest. So this moves money from one holding to another, a lot
// at a time, for as long as that comes clearly closer.
fn Way.after_swaps(self, ranges: [Range], setting: Setting) -> Way {
  var best = copy self
  for _ in 0..max_swaps {
    swaps = parallel.filled_by(ranges.size * ranges.size, pair => {
      Way.toward(try best.swap(ranges, pair / ranges.size, pair % ranges.size), setting)
    })

    closest = swaps.filter_map(way => way).min_by(way => way.distance) else break
    if not margins.is_clearly_closer(closest.distance, best.distance) { break }

    best = closest
  }

  best
}

// Aims to move the least money that both holdings can trade. Returns none if they have no room.
fn Way.swap(self, ranges: [Range], from: Size, to: Size) -> Aim? {
  (giver, taker) = (ranges[from], ranges[to])
  (given, taken) = (@lots[giver.at], @lots[taker.at])
  if from == to or given <= giver.lowest or taken >= taker.highest { return none }

  amount = max(
    F64(given - giver.at_most(given - 1)) * giver.lot_value(),
    F64(taker.next_after(taken) - taken) * taker.lot_value(),
  )

  var changes = ranges.map(range => F64(@lots[range.at]) * range.lot_value())
  changes[from] -= amount
  changes[to] += amount
  Aim.even(changes)
}
