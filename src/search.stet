// Looks for the lots that come closest to the targets within the limits.
import parallel
import ./aim { Aim }
import ./descent { Region }
import ./fitting
import ./proposal { is_clearly_closer }
import ./risk { Targets }
import ./room { Range, Setting }

// A descent can end in a dip that isn't the deepest. So in a portfolio that's quick to search, it
// also starts from all that it can have of each holding, and from the least.
const max_searched_widely = 40

// Only this many of the deepest dips are rounded to lots.
const max_dips = 4

// Returns the lots to trade, if any come clearly closer than `now`. `goals` has what each holding
// would be worth with no limits.
pub fn best_lots(setting: Setting, goals: [F64], now: F64) -> List<Int>? {
  ranges = setting.ranges(setting.highest_total())
  if ranges.is_empty() or not setting.can_sell_enough(ranges) { return none }

  ways = parallel
    .map(deepest_dips(setting, ranges, goals), aim => Way.toward(aim, setting))
    .filter_map(way => way)

  // The ways that trade less come first, and a later one has to be clearly better to win.
  var best: List<Int>? = none, lowest = now
  for way in ways.sorted_by(way => way.traded) {
    if is_clearly_closer(way.distance, lowest) { (best, lowest) = (way.lots, way.distance) }
  }

  best
}

fn deepest_dips(setting: Setting, ranges: [Range], goals: [F64]) -> List<Aim> {
  today = setting.held.values()
  var starts: List<List<F64>> = [
    ranges.map(range => goals[range.at] - today[range.at]),
    ranges.map(_ => 0.0),
  ]
  if ranges.size <= max_searched_widely {
    far = 2.0 * F64(setting.held.total_value())
    for pushed in ranges {
      for change in [far, -far] {
        starts.push(ranges.map(range => if range.at == pushed.at { change } else { 0.0 }))
      }
    }
  }

  var ends = List<(Aim, F64)>()
  for may_keep_cash in [false, true] {
    region = Region.of(setting, ranges, may_keep_cash) else continue
    ends.append(parallel.map(starts, start => region.descend(start)))
  }

  // Of the ends that are as deep as each other, this keeps the first.
  var dips = List<(Aim, F64)>()
  for end in take ends {
    if not dips.any(dip => (dip.1 - end.1).abs() < 1e-5) { dips.push(end) }
  }

  dips.sorted_by(dip => dip.1).first_items(max_dips).map(dip => dip.0)
}

// Lots for every holding, the value that they trade, and the distance that they'd leave.
data Way { lots: List<Int>, traded: F64, distance: F64 }

fn Way.toward(aim: Aim, setting: Setting) -> Way? {
  Setting { held, covariance, .. } = setting
  lots = try fitting.fit(aim, setting)
  (before, after) = (held.values(), proposal.values_after(held, lots))
  Way {
    traded: List.filled_by(lots.size, i => (after[i] - before[i]).abs()).sum(),
    distance: Targets.of(held.holdings, covariance).distance(risk.measure(covariance, after)),
    lots,
  }
}
