// Looks for the lots that come closest to the targets, within any limits.
//
// It descends from many starts as if there were no lots, rounds the dips where it ends, and tries
// swaps on the results. If rounding has lost much, it takes a second look.
import ./attempt { Attempt }
import ./dips
import ./margins
import ./room { Setting }
import ./second_look
import ./space { Space }
import ./swaps

// Only this many dips are rounded to lots. The deepest may all be too narrow for that, so one of
// them is where the earlier list leads.
const max_dips = 4

// Returns the lots to trade, if any come clearly closer than `now`. `earlier` has what each holding
// would be worth after the list that this one may replace.
pub fn best_lots(setting: Setting, earlier: [F64], now: F64) -> List<Int>? {
  space = try Space.of(setting, earlier)
  found = dips.deepest(space.regions, space.starts, max_dips)
  rounded = found.filter_map(dip => Attempt.toward(dip.aim, setting))
  var attempts = swaps.try_on(rounded, :first, space)

  // Within limits, a list that's near its targets isn't worth more time. Without any, it's only a
  // poor list that calls for a search, and what's found has to be the closest to judge that by.
  reached = min(attempts.map(attempt => attempt.distance).min() else now, now)
  if setting.limits.is_empty() or not margins.is_near_targets(now, reached) {
    attempts.append(second_look.attempts(space, found, reached))
  }

  // The attempts that trade less come first, and a later one has to be clearly better to win.
  var best: List<Int>? = none, lowest = now
  for attempt in attempts.sorted_by(attempt => attempt.traded) {
    if margins.is_clearly_closer(attempt.distance, lowest) {
      (best, lowest) = (attempt.lots, attempt.distance)
    }
  }

  best
}
