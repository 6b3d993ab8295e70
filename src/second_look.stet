// Looks again, more slowly, when rounding to lots has lost much of what a search's dips promised.
import parallel
import ./attempt { Attempt }
import ./dips { Dip }
import ./pinning
import ./space { Space }
import ./starts
import ./swaps

// There's a second look if whole lots end more than a fifth of a point above the deepest dip.
pub const max_rounding_loss = 0.002

// It also descends within tighter limits, each from this many times fewer starts.
const fewer_starts = 16
const max_tighter_dips = 2

// Among more holdings than this, there's only time for every other limit, from one start.
const max_searched_widely = 300

// Returns more attempts, if there's a dip that's much deeper than whole lots have `reached`.
pub fn attempts(space: Space, first_dips: [Dip], reached: F64) -> List<Attempt> {
  var found = copy first_dips
  var few = copy space.starts[1..].first_items(space.starts.size.ceil_div(fewer_starts))
  if starts.without_calm(space.setting, space.ranges) is some(start) {
    found.append(dips.deepest(space.regions, [start], 1))
    few.insert(0, start)
  }

  if not found.any(dip => reached > dip.distance + max_rounding_loss) { return [] }

  // The deepest dips may put nearly all the money in a deposit or a hedge, and leave too little of
  // the rest for whole lots. Tighter limits stop a descent short of that.
  var tighter = space.regions[0].tighter()
  if space.ranges.size > max_searched_widely {
    tighter = List.filled_by(tighter.size.ceil_div(2), at => tighter[tighter.size - 1 - 2 * at])
    few.truncate(1)
  }

  wider =
    parallel.filled_by(tighter.size, at => dips.deepest(tighter[at..=at], few, max_tighter_dips))
  swaps.try_on(rounded_with_care(found + wider.flat_map(more => more), space), :second, space)
}

// Settles each dip's coarsest lots first, so that the finer ones can make up for them.
fn rounded_with_care(found: [Dip], space: Space) -> List<Attempt> {
  Space { setting, ranges, .. } = space
  parallel
    .map(found, dip => Attempt.toward(pinning.settle(dip.region, ranges, dip.aim.changes), setting))
    .filter_map(attempt => attempt)
}
