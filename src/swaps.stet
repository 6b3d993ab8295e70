// The nearest lots needn't be the closest, so this tries moving money from one holding to another.
import parallel
import ./aim { Aim }
import ./attempt { Attempt }
import ./margins
import ./room { Range }
import ./space { Space }

// Each of the search's looks tries swaps among up to so many holdings, and only if the smallest
// trade of some holding is at least this part of the portfolio.
pub table Look | max_holdings: Int | min_coarse_part: F64 {
  first        | 12                | 0.001
  second       | 24                | 0.0
}

const max_swaps = 20

// The second look swaps from several lists, and from more of them if the holdings are few.
const min_lists = 4
const max_pairs = 600  // Over all the lists.

// Returns the attempts to choose from. On the first look, each gives way to what swaps make of it.
// On the second, they stay, and what swaps make of the closest is added.
pub fn try_on(take attempts: List<Attempt>, look: Look, space: Space) -> List<Attempt> {
  if not look.tries_swaps(space) { return attempts }

  match look {
    :first => attempts.map(attempt => improved(attempt, space))
    :second => with_closest_improved(attempts, space)
  }
}

fn Look.tries_swaps(self, space: Space) -> Bool {
  coarse = @min_coarse_part * F64(space.setting.held.total_value())
  space.ranges.size <= @max_holdings
    and space.ranges.any(range => F64(range.allowed.least) * range.lot_value() >= coarse)
}

fn with_closest_improved(take attempts: List<Attempt>, space: Space) -> List<Attempt> {
  var lists = attempts
  lists.sort_by(attempt => attempt.distance)
  lists.dedup_by(attempt => attempt.distance.bits())

  // With only a few lots, the best list needn't be near any dip, so the starts make up the number.
  count = max(max_pairs / (space.ranges.size * space.ranges.size), min_lists)
  for start in space.starts.first_items(max(count - lists.size, 0)) {
    if Attempt.toward(Aim.even(start), space.setting) is some(attempt) { lists.push(attempt) }
  }

  lists + lists.first_items(count).map(attempt => improved(attempt, space))
}

// Makes the best swap, again and again, for as long as that comes clearly closer.
fn improved(attempt: Attempt, space: Space) -> Attempt {
  count = space.ranges.size
  var best = copy attempt
  for _ in 0..max_swaps {
    tried = parallel.filled_by(count * count, pair => {
      aim = try swapped(best.lots, space.ranges, pair / count, pair % count)
      Attempt.toward(aim, space.setting)
    })

    closest = tried.filter_map(one => one).min_by(one => one.distance) else break
    if not margins.is_clearly_closer(closest.distance, best.distance) { break }

    best = closest
  }

  best
}

// Aims to move the least money that both holdings can trade. Returns none if they have no room.
fn swapped(lots: [Int], ranges: [Range], from: Size, to: Size) -> Aim? {
  (giver, taker) = (ranges[from], ranges[to])
  (given, taken) = (lots[giver.at], lots[taker.at])
  if from == to or given <= giver.allowed.lowest or taken >= taker.highest { return none }

  amount = max(
    F64(given - giver.allowed.at_most(given - 1)) * giver.lot_value(),
    F64(taker.allowed.next_after(taken) - taken) * taker.lot_value(),
  )

  var changes = ranges.map(range => F64(lots[range.at]) * range.lot_value())
  changes[from] -= amount
  changes[to] += amount
  Aim.even(changes)
}
