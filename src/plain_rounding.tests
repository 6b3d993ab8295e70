// The plain way to round goals to lots, which prices every order at each step of a bisection.
import ./money { Money }
import ./portfolio { Holding, Portfolio }
import ./trades { Fees, Terms, Trade }

const max_scale = 4.0

pub fn toward(goals: [F64?], held: Portfolio, terms: Terms) -> List<List<Int>> {
  var orders = List<Order>()
  for at, goal in goals {
    if goal is some(value) { orders.push(Order.new(at, held.holdings[at], value, terms)) }
  }

  // At a scale of 0, all that can be sold is sold, so that's always affordable.
  var draft = Draft { lots: List.filled(goals.size, 0), cash: held.cash }
  for order in orders { draft.set(order, order.lots_at(0.0)) }

  var scale = draft.grow(edit orders, 0.0)
  nearest = copy draft.lots
  while scale < max_scale and not orders.is_empty() { scale = draft.grow(edit orders, scale) }

  if draft.lots == nearest { [nearest] } else { [draft.lots, nearest] }
}

// One holding's choices. Lots count from what's held now, so they're negative for a sale.
type Order {
  at: Size,
  holding: read Holding,
  fees: Fees,
  goal_lots: F64,
  min_lots: Int,  // The smallest trade, either way.
}

fn Order.new(at: Size, holding: Holding, goal: F64, terms: Terms) -> Order {
  min_quantity = terms.smallest_trade().units.mul_div(10_000, holding.price.units, :ceiling)
    else panic("the limits on fees and prices keep this in range")
  Order {
    at,
    holding,
    fees: terms.fees,
    goal_lots: goal / (F64(holding.price) * F64(holding.lot)),
    min_lots: min_quantity.ceil_div(holding.lot),
  }
}

// Returns the allowed trade that's nearest to the scaled goal.
fn Order.lots_at(self, scale: F64) -> Int {
  wanted = scale * @goal_lots - F64(@holding.quantity) / F64(@holding.lot)
  if wanted.abs() * 2.0 < F64(@min_lots) { return 0 }

  rounded = wanted.abs().round().to_int() else panic("a goal is within the portfolio's value")
  lots = max(rounded, @min_lots)
  if wanted > 0.0 { return lots }

  sellable = @holding.quantity / @holding.lot
  if sellable < @min_lots { 0 } else { -min(lots, sellable) }
}

// Returns the allowed trade that leaves us with the least more than `lots` does.
fn Order.next_after(self, lots: Int) -> Int {
  if lots == 0 { @min_lots } else if lots == -@min_lots { 0 } else { lots + 1 }
}

fn Order.cost(self, lots: Int) -> Money {
  Trade.of(lots * @holding.lot, @holding.price, @fees).cost()
}

// The lots that are chosen so far, and the cash that they'd leave.
type Draft { lots: List<Int>, cash: Money }

fn Draft.extra_cost(self, order: Order, lots: Int) -> Money {
  order.cost(lots) - order.cost(@lots[order.at])
}

fn Draft.set(edit self, order: Order, lots: Int) {
  @cash -= @extra_cost(order, lots)
  @lots[order.at] = lots
}

// Raises the scale as far as the cash allows, drops the orders that can grow no further, and
// returns the new scale.
fn Draft.grow(edit self, edit orders: List<Order>, from: F64) -> F64 {
  available = @cash + orders.sum(order => order.cost(@lots[order.at]))
  var low = from, high = max_scale
  loop {
    middle = (low + high) / 2.0
    if not (low < middle < high) { break }

    cost = orders.sum(order => order.cost(order.lots_at(middle)))
    if cost <= available { low = middle } else { high = middle }
  }

  for order in orders { @set(order, order.lots_at(low)) }

  // Orders that tie all step up at the same scale, and the cash may cover only some of them.
  for order in orders {
    while @lots[order.at] < order.lots_at(high) and @can_step_up(order) {
      @set(order, order.next_after(@lots[order.at]))
    }
  }

  orders.retain(order => @can_step_up(order))
  high
}

fn Draft.can_step_up(self, order: Order) -> Bool {
  @extra_cost(order, order.next_after(@lots[order.at])) <= @cash
}
