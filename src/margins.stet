// When a difference between two lists is large enough to count. Distances are fractions, so a point
// is 0.01.

// A hundredth of a point, which is the least that the report can show.
const min_gain = 1e-4

// A list that we have already may fall this far short of one that a search finds, and still stand.
const max_shortfall = 0.01
const min_part_of_gain = 0.9

pub fn is_clearly_closer(distance: F64, than: F64) -> Bool {
  claim if result { distance < than }

  than - distance >= min_gain
}

pub fn gains_nearly_as_much(gain: F64, best_gain: F64) -> Bool {
  gain >= min_part_of_gain * best_gain
}

// Returns whether trades from `now` to `reached` end within a point of the closest distance, or
// gain nearly as much. With no risk to share today, there are no gains to compare.
pub fn is_near_enough(now: F64, reached: F64, closest: F64) -> Bool {
  reached <= closest + max_shortfall
    or (now.is_finite() and gains_nearly_as_much(now - reached, now - closest))
}

// Returns whether trades are near enough to the best that any could be, so that no search could
// replace them.
pub fn is_near_targets(now: F64, reached: F64) -> Bool { is_near_enough(now, reached, 0.0) }
