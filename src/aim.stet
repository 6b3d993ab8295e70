// Where a search would like to go, and how firmly.
import math

// There's an item for each tradable holding. To make the money add up, they all move away from
// their changes until one more unit of money would do as much harm in any of them. That harm is
// the *level*. So a holding with a steep slope stays at its bound, or untraded, while others move.
pub data Aim {
  changes: List<F64>,  // In value.
  slopes: List<F64>,   // The harm that one more unit of money does there.
  gives: List<F64>,    // How much money it takes to raise that by 1. They're above 0.
}

// Every holding gives way alike.
pub fn Aim.even(take changes: List<F64>) -> Aim {
  Aim { slopes: List.filled(changes.size, 0.0), gives: List.filled(changes.size, 1.0), changes }
}

pub fn Aim.with_more_give(self, factor: F64) -> Aim {
  Aim { ..self, gives: @gives.map(give => give * factor) }
}

pub inline fn Aim.change_at(self, i: Size, level: F64) -> F64 {
  @changes[i] + (level - @slopes[i]) * @gives[i]
}

pub fn Aim.changes_at(self, level: F64, lows: [F64], highs: [F64]) -> List<F64> {
  List.filled_by(lows.size, i => min(max(@change_at(i, level), lows[i]), highs[i]))
}

// Returns the changes within these bounds that add up to `total`, or the bounds that come nearest.
pub fn Aim.adding_up_to(self, total: F64, lows: [F64], highs: [F64]) -> List<F64> {
  if math.sum(lows) >= total { return copy lows }
  if math.sum(highs) <= total { return copy highs }

  // Between the levels at which some holding meets a bound, they all move in straight lines.
  var levels = List<F64>()
  for i, give in @gives {
    for bound in [lows[i], highs[i]] { levels.push(@slopes[i] + (bound - @changes[i]) / give) }
  }

  levels.sort_by(level => level)
  at = levels.partition_point(level => math.sum(@changes_at(level, lows, highs)) <= total)
  below = if at > 0 { @changes_at(levels[at - 1], lows, highs) } else { copy lows }
  above = if at < levels.size { @changes_at(levels[at], lows, highs) } else { copy highs }
  mix(below, above, (total - math.sum(below)) / (math.sum(above) - math.sum(below)))
}

pub fn mix(from: [F64], to: [F64], fraction: F64) -> List<F64> {
  List.filled_by(from.size, i => (1.0 - fraction) * from[i] + fraction * to[i])
}

test "changes add up by moving those that give most, as far as their bounds" {
  aim = Aim { changes: [0.0, 0.0, 0.0], slopes: [0.0, 0.0, 100.0], gives: [1.0, 3.0, 1.0] }
  (lows, highs) = ([-8.0, -8.0, 0.0], [16.0, 8.0, 8.0])
  expect aim.adding_up_to(8.0, lows, highs).map(change => change.round()) == [2.0, 6.0, 0.0]
  expect aim.adding_up_to(20.0, lows, highs).map(change => change.round()) == [12.0, 8.0, 0.0]
  expect aim.adding_up_to(99.0, lows, highs) == highs
  expect aim.adding_up_to(-99.0, lows, highs) == lows
}
