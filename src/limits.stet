// The office's limits on weights and on sales, in exact arithmetic.
import ./money { Money }
import ./portfolio { Limit, Portfolio }
import ./trades { TradeList }

// They're kept apart from the portfolio, so that they can't affect its targets or its hedges.
pub data Limits {
  max_weights: Map<Int, Limit> = Map(),  // By position, for the holdings that have a maximum.
  max_sales: Limit? = none,
}

pub fn Limits.is_empty(self) -> Bool { @max_weights.is_empty() and @max_sales is none }

// The part is at most this percentage of the total, with no rounding.
pub spec fn is_within(part: Money, limit: Limit, total: Money) -> Bool {
  part.units * 1_000_000 <= total.units * limit.units
}

// Returns the most that's within a percentage of the total.
pub fn most_of(total: Money, limit: Limit) -> Money {
  claim every part: Money { (part <= result) == is_within(part, limit, total) }

  Money.units(total.units.mul_div(limit.units, 1_000_000, :floor) else panic("it's at most 100%"))
}

pub spec fn Limits.is_over(self, held: Portfolio, at: Int) -> Bool {
  (some(limit), some(holding)) = (@max_weights.get(at), held.holdings.get(at)) else return false
  not is_within(holding.value(), limit, held.total_value())
}

// No purchase leaves a holding above its maximum, as a part of all that's left after the fees.
pub spec fn Limits.allows_purchases(self, list: TradeList) -> Bool {
  every i, trade in list.trades { trade.quantity <= 0 or not @is_over(list.after(), i) }
}

pub spec fn Limits.allows_sales(self, list: TradeList) -> Bool {
  if @max_sales is some(limit) { is_within(list.sales(), limit, list.before.total_value()) }
}

// Returns the holdings that are above their maximums, in the file's order.
pub fn Limits.over(self, held: Portfolio) -> List<Int> {
  claim every at: Int { result.has(at) == @is_over(held, at) }

  total = held.total_value()
  var over = List<Int>()
  for i, holding in held.holdings {
    invariant every at: Int { over.has(at) == (at < i and @is_over(held, at)) }

    if @max_weights.get(i) is some(limit) and holding.value() > most_of(total, limit) {
      over.push(i)
    }
  }

  over
}

pub fn Limits.allows(self, list: TradeList) -> Bool {
  claim result == (@allows_purchases(list) and @allows_sales(list))

  if @max_sales is some(limit) and list.sales() > most_of(list.before.total_value(), limit) {
    return false
  }

  @over(list.after()).all(i => list.trades[i].quantity <= 0)
}
