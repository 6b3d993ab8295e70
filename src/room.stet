// The room that a search has for trading, in whole lots, with or without limits.
import ./allowed_lots { AllowedLots }
import ./bisect
import ./covariance { Covariance }
import ./limits { Limits, most_of }
import ./money { Money }
import ./portfolio { Holding, Limit, Portfolio }
import ./trades { Terms }

// Hedges that are left count as locked.
pub fn is_tradable(held: Portfolio, covariance: Covariance, at: Int) -> Bool {
  not held.holdings[at].is_locked and covariance.volatilities[at] > 0.0
}

// What one tradable holding may do within the limits. `full` and `highest` are allowed trades.
pub data Range {
  at: Size,
  holding: read Holding,
  max_weight: Limit?,
  allowed: AllowedLots,
  full: Int,  // Up to here, it takes money that would otherwise be left as cash.
  highest: Int,
}

pub fn Range.is_wanted(self) -> Bool { (@holding.target else 0.0) > 0.0 }

pub fn Range.lot_value(self) -> F64 { F64(@holding.price) * F64(@holding.lot) }

pub fn Range.value_after(self, lots: Int) -> Money {
  money.value(@holding.quantity + lots * @holding.lot, @holding.price)
}

// Returns what these lots sell for, before fees, or 0 if they're a purchase.
pub fn Range.sales(self, lots: Int) -> Money {
  money.value(max(-lots, 0) * @holding.lot, @holding.price)
}

// Returns the highest allowed trade that leaves at most this value, or the lowest if there's none.
pub fn Range.most_lots(self, value: Money) -> Int {
  beyond = money.quantity_worth(value + 0.01, @holding.price) / @holding.lot + 1
  @allowed.at_most(bisect.last_where(@allowed.lowest, beyond, lots => @value_after(lots) <= value))
}

// Returns the allowed trade that's nearest to this change in value, from `low` to `high`.
pub fn Range.nearest(self, change: F64, low: Int, high: Int) -> Int {
  @allowed.nearest(change / @lot_value()).clamp(low, high)
}

// What to do about a holding that's above its maximum.
pub type Excess = sell_down | may_stay

// All that a search goes by.
pub data Setting {
  held: read Portfolio,
  covariance: read Covariance,
  terms: Terms,
  limits: read Limits,
  excess: Excess = :may_stay,  // This only matters if some holding has a maximum.
}

// Returns the most that may be sold.
pub fn Setting.allowance(self) -> Money { most_of(@held.total_value(), @limits.max_sales else 100) }

// Returns what the trades would leave of the total if they paid just one fee, on a small trade.
pub fn Setting.highest_total(self) -> Money {
  least_fee = @terms.fees.fixed + Money.units(Int(@terms.fees.percent > 0))
  max(@held.total_value() - least_fee, 0)
}

// Returns a range for each tradable holding, if the trades are to leave this total.
pub fn Setting.ranges(self, total: Money) -> List<Range> {
  today = @held.total_value()
  var ranges = List<Range>()
  for at, holding in @held.holdings {
    if not is_tradable(@held, @covariance, at) { continue }

    allowed = AllowedLots.of(holding, @terms)
    max_weight = @limits.max_weights.get(at)
    range = Range {
      at,
      holding,
      max_weight,
      allowed,
      full: allowed.lowest,
      highest: allowed.lowest,
    }

    most = max_weight.map(limit => most_of(total, limit)) else today
    cap = range.most_lots(most)
    highest = if @excess is :sell_down { cap } else { max(cap, 0) }
    ranges.push(
      if range.is_wanted() {
        Range { ..range, full: cap, highest }
      } else {
        Range { ..range, highest: min(highest, 0) }
      }
    )
  }

  ranges
}

// Returns whether the allowance covers the sales that these ranges call for.
pub fn Setting.can_sell_enough(self, ranges: [Range]) -> Bool {
  ranges.sum(range => range.sales(range.highest)) <= @allowance()
}
