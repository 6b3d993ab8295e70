// What every step of a search works from.
import ./descent { Region }
import ./room { Range, Setting }
import ./starts

// `ranges` has an item for each tradable holding, and so does each start. The first region invests
// all the cash, and there's a second if a list could keep some.
pub data Space {
  setting: Setting,
  ranges: List<Range>,
  regions: List<Region>,
  starts: List<List<F64>>,
}

// The first start leads to the values in `first`. Returns none if there's no list to look for.
pub fn Space.of(setting: Setting, first: [F64]) -> Space? {
  ranges = setting.ranges(setting.highest_total())
  if ranges.is_empty() or not setting.can_sell_enough(ranges) { return none }

  Space {
    setting,
    regions: [false, true].filter_map(may_keep_cash => Region.of(setting, ranges, may_keep_cash)),
    starts: starts.all(setting, ranges, first),
    ranges,
  }
}
