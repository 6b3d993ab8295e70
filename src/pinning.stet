// Settles the holdings whose lots are too coarse to round, so that the others can make up for them.
//
// A descent may sell a third of a building. Rounding that away leaves the other holdings where
// they'd suit a sale that never happens. So the coarsest are pinned to whole lots first, and the
// descent goes on without them.
import ./aim { Aim }
import ./descent { Region }
import ./room { Range }

// A holding is coarse if its smallest trade moves the shares of risk by about a tenth of a point.
const min_coarse_effect = 0.001

// The first few are each tried on both sides. After that, a third of the rest are pinned at a time.
const max_tried_both_ways = 3
const max_rounds = 24

// Each round's descent takes up to this many steps, and fewer among over 300 holdings.
fn steps_per_round(holdings: Size) -> Int { (9000 / holdings).clamp(8, 30) }

// When the lots are fitted to the cash, a holding that's on a whole lot gives this much as readily.
const pinned_give = 1e-6

// Returns an aim near these changes that has the coarse holdings on whole lots.
pub fn settle(region: Region, ranges: [Range], changes: [F64]) -> Aim {
  var pins = Pins { ranges, region, aim: region.aim_to_stay(changes), distance: F64.infinity() }
  for round in 0..max_rounds {
    coarse = pins.coarsest_first()
    if coarse.is_empty() { break }

    if round < max_tried_both_ways {
      var other = copy pins
      pins.pin(coarse[..1], :nearer)
      other.pin(coarse[..1], :farther)
      if other.distance < pins.distance { pins = other }
    } else {
      pins.pin(coarse[..coarse.size.ceil_div(3)], :nearer)
    }
  }

  var aim = copy pins.aim
  for i, edit give in aim.gives {
    if pins.is_whole(i) { give *= pinned_give }
  }

  aim
}

// Where a descent has ended, in a region that's narrowed by the pins so far.
data Pins { ranges: [Range], region: Region, aim: Aim, distance: F64 }

// One of the two allowed trades that a holding's aim is between.
type Neighbor = nearer | farther

// Returns the changes of the allowed trades on either side of a holding's aim, the nearer first.
fn Pins.choices(self, i: Size) -> List<F64> {
  (range, change) = (@ranges[i], @aim.changes[i])
  lots = (change / range.lot_value()).floor().to_int_clamped(range.allowed.lowest, range.highest)
  below = range.allowed.at_most(lots)
  [below, min(range.allowed.next_after(below), range.highest)]
    .map(choice => F64(choice) * range.lot_value())
    .sorted_by(choice => (choice - change).abs())
}

fn Pins.is_whole(self, i: Size) -> Bool {
  (@choices(i)[0] - @aim.changes[i]).abs() <= 1e-6 * @ranges[i].lot_value()
}

// Returns the coarse holdings that are between two lots.
fn Pins.coarsest_first(self) -> List<Size> {
  effects = List.filled_by(@ranges.size, i => {
    F64(@ranges[i].allowed.least) * @ranges[i].lot_value() / @aim.gives[i].sqrt()
  })

  List
    .filled_by(@ranges.size, i => Size(i))
    .filter(i => effects[i] >= min_coarse_effect and not @is_whole(i))
    .sorted_by(i => -effects[i])
}

// A holding goes to its other neighbor if the allowance or the cash doesn't cover this one.
fn Pins.pin(edit self, holdings: [Size], neighbor: Neighbor) {
  for i in holdings {
    var choices = @choices(i)
    if neighbor is :farther { choices.reverse() }
    for change in choices {
      if @region.pin(i, change) { break }
    }
  }

  (end, distance) = @region.descend_from(@aim, steps_per_round(@ranges.size))
  (@aim, @distance) = (@region.aim_to_stay(end.changes), distance)
}
