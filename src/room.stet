// The room that a search has for trading, in whole lots, with or without limits.
import ./bisect
import ./covariance { Covariance }
import ./limits { Limits, most_of }
import ./money { Money }
import ./portfolio { Holding, Limit, Portfolio }
import ./rounding { Terms }

// Hedges that are left count as locked.
pub fn is_tradable(held: Portfolio, covariance: Covariance, at: Int) -> Bool {
  not held.holdings[at].is_locked and covariance.volatilities[at] > 0.0
}

// Returns the lots in a holding's smallest trade, either way.
pub fn min_lots(holding: Holding, terms: Terms) -> Int {
  claim every lots: Int {
    if lots >= result or -lots >= result {
      rounding.is_large_enough(lots * holding.lot, holding.price, terms)
    }
  }

  money.quantity_worth(terms.smallest_trade(), holding.price).ceil_div(holding.lot)
}

// What one tradable holding may do. Lots count from what's held now, so they're negative for a
// sale, and each of these bounds is itself an allowed trade.
pub data Range {
  at: Size,
  holding: read Holding,
  max_weight: Limit?,
  min_lots: Int,
  lowest: Int,
  full: Int,  // Up to here, it takes money that would otherwise be left as cash.
  highest: Int,
}

pub fn Range.is_wanted(self) -> Bool { (@holding.target else 0.0) > 0.0 }

pub fn Range.lot_value(self) -> F64 { F64(@holding.price) * F64(@holding.lot) }

pub fn Range.value_after(self, lots: Int) -> Money {
  money.value(@holding.quantity + lots * @holding.lot, @holding.price)
}

// Returns what these lots sell for, before fees, or 0 if they're a purchase.
pub fn Range.sales(self, lots: Int) -> Money {
  money.value(max(-lots, 0) * @holding.lot, @holding.price)
}

// Returns the highest allowed trade of at most these lots, or the lowest if there's none.
pub fn Range.at_most(self, lots: Int) -> Int {
  max(if lots.abs() >= @min_lots { lots } else if lots >= 0 { 0 } else { -@min_lots }, @lowest)
}

// Returns the allowed trade that leaves us with the least more than these lots do.
pub fn Range.next_after(self, lots: Int) -> Int {
  if lots == 0 { @min_lots } else if lots == -@min_lots { 0 } else { lots + 1 }
}

// Returns the highest allowed trade that leaves at most this value, or the lowest if there's none.
pub fn Range.most_lots(self, value: Money) -> Int {
  beyond = money.quantity_worth(value + 0.01, @holding.price) / @holding.lot + 1
  @at_most(bisect.last_where(@lowest, beyond, lots => @value_after(lots) <= value))
}

// Returns the allowed trade that's nearest to this change in value, from `low` to `high`.
pub fn Range.nearest(self, change: F64, low: Int, high: Int) -> Int {
  wanted = change / @lot_value()
  size = if wanted.abs() * 2.0 < F64(@min_lots) {
    0
  } else {
    wanted.abs().round().to_int_clamped(@min_lots)
  }

  (if wanted < 0.0 { -size } else { size }).clamp(low, high)
}

// What to do about a holding that's above its maximum.
pub type Excess = sell_down | may_stay

// All that a search goes by.
pub data Setting {
  held: read Portfolio,
  covariance: read Covariance,
  terms: Terms,
  limits: read Limits,
  excess: Excess = :may_stay,  // This only matters if some holding has a maximum.
}

// Returns the most that may be sold.
pub fn Setting.allowance(self) -> Money { most_of(@held.total_value(), @limits.max_sales else 100) }

// Returns what the trades would leave of the total if they paid just one fee, on a small trade.
pub fn Setting.highest_total(self) -> Money {
  least_fee = @terms.fees.fixed + Money.units(Int(@terms.fees.percent > 0))
  max(@held.total_value() - least_fee, 0)
}

// Returns a range for each tradable holding, if the trades are to leave this total.
pub fn Setting.ranges(self, total: Money) -> List<Range> {
  today = @held.total_value()
  var ranges = List<Range>()
  for at, holding in @held.holdings {
    if not is_tradable(@held, @covariance, at) { continue }

    least = min_lots(holding, @terms)
    sellable = holding.quantity / holding.lot
    lowest = if sellable < least { 0 } else { -sellable }
    max_weight = @limits.max_weights.get(at)
    range = Range {
      at,
      holding,
      max_weight,
      min_lots: least,
      lowest,
      full: lowest,
      highest: lowest,
    }

    most = max_weight.map(limit => most_of(total, limit)) else today
    cap = range.most_lots(most)
    highest = if @excess is :sell_down { cap } else { max(cap, 0) }
    ranges.push(
      if range.is_wanted() {
        Range { ..range, full: cap, highest }
      } else {
        Range { ..range, highest: min(highest, 0) }
      }
    )
  }

  ranges
}

// Returns whether the allowance covers the sales that these ranges call for.
pub fn Setting.can_sell_enough(self, ranges: [Range]) -> Bool {
  ranges.sum(range => range.sales(range.highest)) <= @allowance()
}
