// Turns the values that we'd like to hold into whole lots that we can pay for.
//
// This is the way that seats are apportioned by Webster's method. Every goal is multiplied by one
// scale and rounded to the nearest lot, and the scale is the largest that the cash allows. So fees
// and rounding are spread over all the holdings, in proportion.
import math
import ./money { Amount, Money, Price }
import ./portfolio { Holding, Portfolio }
import ./trades { Fees, Trade }

// A trade is worth at least this many fixed fees, so that they never take more than 5% of it.
const min_fees_per_trade = 20

// Spare cash is kept once the holdings that could take it are at this multiple of their goals.
const max_scale = 4.0

pub data Terms { fees: Fees = Fees {}, min_trade: Amount = 0 }

pub fn Terms.smallest_trade(self) -> Money {
  max(max(@min_trade, @fees.fixed * min_fees_per_trade), 0.01)
}

// Returns ways to trade toward the goals, as the lots to buy or sell of each holding. A holding
// with no goal isn't traded. The last way stops at the first lot that's too dear, and any before it
// goes on to spend what's left on cheaper lots.
pub fn toward(goals: [F64?], held: Portfolio, terms: Terms) -> List<List<Int>> {
  var draft = Draft { lots: List.filled(goals.size, 0), cash: held.cash, fees: terms.fees }
  var orders = List<Order>()
  orders.reserve(goals.size)
  smallest = terms.smallest_trade()
  for at, goal in goals {
    value = goal else continue

    // At a scale of 0, all that can be sold is sold, so that's always affordable.
    var order = Order.new(at, held.holdings[at], value, smallest)
    draft.set(edit order, order.choice_at(0.0, terms.fees))
    orders.push(order)
  }

  var scale = draft.grow(edit orders, 0.0)
  nearest = copy draft.lots
  while scale < max_scale and not orders.is_empty() { scale = draft.grow(edit orders, scale) }

  if draft.lots == nearest { [nearest] } else { [draft.lots, nearest] }
}

// Lots count from what's held now, so they're negative for a sale.
data Choice { lots: Int, cost: Money }

// One holding's choices.
type Order {
  at: Size,
  price: Price,
  lot: Int,
  goal: F64,
  goal_lots: F64,
  held_lots: F64,
  min_lots: Int,  // The smallest trade, either way.
  max_sold: Int,
  chosen: Choice = Choice { lots: 0, cost: 0 },
}

fn Order.new(at: Size, holding: Holding, goal: F64, smallest_trade: Money) -> Order {
  min_lots = money.quantity_worth(smallest_trade, holding.price).ceil_div(holding.lot)
  sellable = holding.quantity / holding.lot
  Order {
    at,
    price: holding.price,
    lot: holding.lot,
    goal,
    goal_lots: goal / (F64(holding.price) * F64(holding.lot)),
    held_lots: F64(holding.quantity) / F64(holding.lot),
    min_lots,
    max_sold: if sellable < min_lots { 0 } else { sellable },
  }
}

// Returns the allowed trade that's nearest to the scaled goal.
inline fn Order.lots_at(self, scale: F64) -> Int {
  wanted = scale * @goal_lots - @held_lots
  rounded = wanted.abs().round().to_int() else panic("a goal is within the portfolio's value")
  lots = if wanted.abs() * 2.0 < F64(@min_lots) { 0 } else { max(rounded, @min_lots) }
  max(lots * (2 * Int(wanted > 0.0) - 1), -@max_sold)
}

inline fn Order.choice(self, lots: Int, fees: Fees) -> Choice {
  Choice { lots, cost: Trade.of(lots * @lot, @price, fees).cost() }
}

inline fn Order.choice_at(self, scale: F64, fees: Fees) -> Choice { @choice(@lots_at(scale), fees) }

// Returns the allowed trade that leaves us with the least more than the chosen one does.
fn Order.next(self, fees: Fees) -> Choice {
  lots = @chosen.lots
  @choice(if lots == 0 { @min_lots } else if lots == -@min_lots { 0 } else { lots + 1 }, fees)
}

// The lots that are chosen so far, and the cash that they'd leave.
type Draft { lots: List<Int>, cash: Money, fees: Fees }

inline fn Draft.set(edit self, edit order: Order, choice: Choice) {
  @cash -= choice.cost - order.chosen.cost
  @lots[order.at] = choice.lots
  order.chosen = choice
}

fn Draft.can_step_up(self, order: Order) -> Bool {
  order.next(@fees).cost - order.chosen.cost <= @cash
}

// Raises the scale as far as the cash allows, drops the orders that can grow no further, and
// returns the new scale.
fn Draft.grow(edit self, edit orders: List<Order>, from: F64) -> F64 {
  var search = ScaleSearch.new(orders, from, @cash, @fees)
  search.finish(orders)
  for i, edit order in orders { @set(edit order, search.ranges[i].low) }

  // Orders that tie all step up at the same scale, and the cash may cover only some of them.
  for i in search.open {
    edit order = orders[i]
    while order.chosen.lots < order.lots_at(search.high) and @can_step_up(order) {
      @set(edit order, order.next(@fees))
    }
  }

  orders.retain(order => @can_step_up(order))
  search.high
}

// An order's choice at the low end of a search, and its lots at the high end.
data Range { low: Choice, high_lots: Int = Int.max_value() }

// Looks for the largest scale that the cash allows. The cost never falls as the scale rises, so an
// order that has the same lots at both ends is settled, and only the open ones are priced again.
type ScaleSearch {
  fees: Fees,
  low: F64,
  high: F64 = max_scale,
  spare: Money,  // The cash that's left at the low end.
  ranges: List<Range>,
  open: List<Size>,
  tried: List<Choice>,  // Scratch space, with an item for each order that's open.
}

fn ScaleSearch.new(orders: [Order], from: F64, cash: Money, fees: Fees) -> ScaleSearch {
  var spare = cash
  ranges = orders.map(order => {
    lots = order.lots_at(from)
    low = if lots == order.chosen.lots { order.chosen } else { order.choice(lots, fees) }
    spare -= low.cost - order.chosen.cost
    Range { low }
  })

  open: List<Size> = List.filled_by(orders.size, i => Size(i))
  ScaleSearch { fees, low: from, spare, ranges, open, tried: ranges.map(range => range.low) }
}

// Narrows the search until there's no float between its ends.
fn ScaleSearch.finish(edit self, orders: [Order]) {
  // The cost rises by about the sum of the goals for each unit of scale. So a guess from that comes
  // close, and a step past the next guess usually finds the other end.
  slope = math.sum_of(orders, order => order.goal)
  var scale = @low + max(F64(@spare), 0.01) / slope, reach = 2.0
  while @low < scale < @high {
    left = F64(@try_scale(orders, scale))
    scale += reach * (left + 0.005) / slope
    reach *= 2.0
  }

  loop {
    middle = (@low + @high) / 2.0
    if not (@low < middle < @high) { return }

    _ = @try_scale(orders, middle)
  }
}

// Moves one end to this scale, and returns the cash that it would leave.
simd fn ScaleSearch.try_scale(edit self, orders: [Order], scale: F64) -> Money {
  var left = @spare
  for at, i in @open {
    choice = orders[i].choice_at(scale, @fees)
    left -= choice.cost - @ranges[i].low.cost
    @tried[at] = choice
  }

  if left >= 0 { (@low, @spare) = (scale, left) } else { @high = scale }

  var kept = 0
  for at in 0..@open.size {
    i = @open[at]
    edit range = @ranges[i]
    if left >= 0 { range.low = @tried[at] } else { range.high_lots = @tried[at].lots }
    @open[kept] = i
    kept += Int(range.low.lots != range.high_lots)
  }

  @open.truncate(kept)
  left
}
