// Turns the values that we'd like to hold into whole lots that we can pay for.
//
// This is the way that seats are apportioned by Webster's method. Every goal is multiplied by one
// scale and rounded to the nearest lot, and the scale is the largest that the cash allows. So fees
// and rounding are spread over all the holdings, in proportion.
part proofs/rounding

import math
import ./allowed_lots { AllowedLots }
import ./money { Money, Price }
import ./portfolio { Holding, Portfolio }
import ./trades { Fees, Terms, Trade }

// Spare cash is kept once the holdings that could take it are at this multiple of their goals.
const max_scale = 4.0

// Returns ways to trade toward the goals, as the lots to buy or sell of each holding. A holding
// with no goal isn't traded. The last way stops at the first lot that's too dear, and any before it
// goes on to spend what's left on cheaper lots.
pub fn toward(goals: [F64?], held: Portfolio, terms: Terms) -> List<List<Int>> {
  proved require goals.size == held.holdings.size
  proved require every i, holding in held.holdings { goals[i] is none or not holding.is_locked }

  claim every lots in result { trades.can_trade(held, terms.fees, lots) }
  claim every lots in result {
    every i, holding in held.holdings {
      trades.is_large_enough(lots[i] * holding.lot, holding.price, terms)
        and (lots[i] == 0 or goals[i] is not none)
    }
  }

  var draft = Draft {
    lots: List.filled(goals.size, 0),
    cash: held.cash,
    fees: terms.fees,
    request: proof_only(Request { goals, held, terms }),
  }

  spec request = draft.request
  var orders = List<Order>()
  orders.reserve(goals.size)
  for at, goal in goals {
    // The draft has each order's choice, and the sales so far have covered their own fees.
    invariant identical(draft.request, request) and draft.cash >= 0 and draft.has_all(orders)
    invariant every order in orders { order.at < at }

    value = goal else continue

    // At a scale of 0, all that can be sold is sold, so that's always affordable.
    var order = Order.new(at, held.holdings[at], value, terms)
    sale = order.choice_at(0.0, terms.fees)
    proof sale_covers_its_fee(order, request, sale.lots)
    draft.set(edit order, sale)
    orders.push(order)
  }

  var scale = draft.grow(edit orders, 0.0)
  nearest = copy draft.lots
  while scale < max_scale and not orders.is_empty() { scale = draft.grow(edit orders, scale) }

  if draft.lots == nearest { [nearest] } else { [draft.lots, nearest] }
}

// Lots count from what's held now, so they're negative for a sale.
data Choice { lots: Int, cost: Money }

// One holding's choices.
type Order {
  at: Size,
  price: Price,
  lot: Int,
  goal: F64,
  goal_lots: F64,
  held_lots: F64,
  allowed: AllowedLots,
  chosen: Choice = Choice { lots: 0, cost: 0 },
}

fn Order.new(at: Size, holding: Holding, goal: F64, terms: Terms) -> Order {
  claim result.allowed.is_for(holding, terms) and result.held_lots >= 0.0

  Order {
    at,
    price: holding.price,
    lot: holding.lot,
    goal,
    goal_lots: goal / (F64(holding.price) * F64(holding.lot)),
    held_lots: F64(holding.quantity) / F64(holding.lot),
    allowed: AllowedLots.of(holding, terms),
  }
}

// Returns the allowed trade that's nearest to the scaled goal.
inline fn Order.lots_at(self, scale: F64) -> Int {
  claim @allowed.has(result)
  claim if scale == 0.0 and @held_lots >= 0.0 { result <= 0 }

  wanted = scale * @goal_lots - @held_lots
  if wanted.to_int() is none { panic("a goal is within the portfolio's value") }

  @allowed.nearest(wanted)
}

inline fn Order.choice(self, lots: Int, fees: Fees) -> Choice {
  claim result.lots == lots and result.cost.units == trades.cost_cents(lots * @lot, @price, fees)

  Choice { lots, cost: Trade.of(lots * @lot, @price, fees).cost() }
}

inline fn Order.choice_at(self, scale: F64, fees: Fees) -> Choice { @choice(@lots_at(scale), fees) }

// Returns the allowed trade that leaves us with the least more than the chosen one does.
fn Order.next(self, fees: Fees) -> Choice {
  claim if @offers(@chosen, fees) { @offers(result, fees) }

  @choice(@allowed.next_after(@chosen.lots), fees)
}

// The lots that are chosen so far, and the cash that they'd leave.
type Draft { lots: List<Int>, cash: Money, fees: Fees, request: ProofOnly<Request> }
  claim @fees == @request.terms.fees and @lots.size == @request.held.holdings.size
  claim every at, lots in @lots { @request.allows(at, lots) }
  claim @cash.units == trades.cents_left(@request.held, @fees, @lots)

inline fn Draft.set(edit self, edit order: Order, choice: Choice) {
  proved require @has(order) and order.offers(choice, @fees)

  claim identical(@request, old @request)
    and @lots == (old @lots).with_item_at(order.at, choice.lots)
  claim @cash.units == old @cash.units - choice.cost.units + old order.chosen.cost.units
  claim order.has_chosen(choice, old order) and @has(order)

  proof limits_keep_the_rules(order, @request, choice.lots)
  proof one_trade_changes(@request.held, @fees, @lots, order.at, choice.lots)
  @cash -= choice.cost - order.chosen.cost
  @lots[order.at] = choice.lots
  order.chosen = choice
}

fn Draft.can_step_up(self, order: Order) -> Bool {
  order.next(@fees).cost - order.chosen.cost <= @cash
}

// Raises the scale as far as the cash allows, drops the orders that can grow no further, and
// returns the new scale.
fn Draft.grow(edit self, edit orders: List<Order>, from: F64) -> F64 {
  proved require @cash >= 0 and @has_all(orders)

  claim identical(@request, old @request) and @cash >= 0 and @has_all(orders)

  var search = ScaleSearch.new(orders, from, @cash, @fees)
  search.finish(orders)
  for i, edit order in orders {
    invariant identical(@request, old @request) and @has_all(orders)
    invariant @cash.units + (old orders)[i..].sum(one => one.chosen.cost.units)
      == search.spare.units + search.brackets[i..].sum(bracket => bracket.low.cost.units)

    @set(edit order, search.brackets[i].low)
  }

  // Orders that tie all step up at the same scale, and the cash may cover only some of them.
  for i in search.open {
    invariant identical(@request, old @request) and @cash >= 0 and @has_all(orders)

    edit order = orders[i]
    while order.chosen.lots < order.lots_at(search.high) and @can_step_up(order) {
      invariant identical(@request, old @request) and @cash >= 0 and @has_all(orders)

      @set(edit order, order.next(@fees))
    }
  }

  proof some_are_in_order(orders, order => @can_step_up(order))
  orders = orders.filter(order => @can_step_up(order))
  search.high
}

// An order's choice at the low end of a search, and its lots at the high end.
data Bracket { low: Choice, high_lots: Int = Int.max_value() }

// Looks for the largest scale that the cash allows. The cost never falls as the scale rises, so an
// order that has the same lots at both ends is settled, and only the open ones are priced again.
type ScaleSearch {
  fees: Fees,
  low: F64,
  high: F64 = max_scale,
  spare: Money,  // The cash that's left at the low end.
  brackets: List<Bracket>,
  open: List<Size>,
  tried: List<Choice>,  // Scratch space, with an item for each order that's open.
}

// The orders have chosen their lots for the scale `from` already.
fn ScaleSearch.new(orders: [Order], from: F64, cash: Money, fees: Fees) -> ScaleSearch {
  proved require cash >= 0 and every order in orders { order.offers(order.chosen, fees) }

  claim result.fees == fees and result.is_for(orders)
  claim result.budget() == cash.units + orders.sum(order => order.chosen.cost.units)

  ScaleSearch {
    fees,
    low: from,
    spare: cash,
    brackets: orders.map(order => Bracket { low: order.chosen }),
    open: List.filled_by(orders.size, i => Size(i)),
    tried: orders.map(order => order.chosen),
  }
}

// Narrows the search until there's no float between its ends.
fn ScaleSearch.finish(edit self, orders: [Order]) {
  proved require @is_for(orders)

  claim @is_for(orders) and @budget() == (old self).budget()

  // The cost rises by about the sum of the goals for each unit of scale. So a guess from that comes
  // close, and a step past the next guess usually finds the other end.
  slope = math.sum_of(orders, order => order.goal)
  var scale = @low + max(F64(@spare), 0.01) / slope, reach = 2.0
  while @low < scale < @high {
    left = F64(@try_scale(orders, scale))
    scale += reach * (left + 0.005) / slope
    reach *= 2.0
  }

  loop {
    middle = (@low + @high) / 2.0
    if not (@low < middle < @high) { return }

    _ = @try_scale(orders, middle)
  }
}

// Moves one end to this scale, and returns the cash that it would leave.
simd fn ScaleSearch.try_scale(edit self, orders: [Order], scale: F64) -> Money {
  proved require @is_for(orders)

  claim @is_for(orders) and @budget() == (old self).budget()

  var left = @spare
  for at, i in @open {
    invariant every k in 0..at {
      @open[k] < orders.size and orders[@open[k]].offers(@tried[k], @fees)
    }

    invariant left.units == @spare.units - @extra_cents(at)

    choice = orders[i].choice_at(scale, @fees)
    left -= choice.cost - @brackets[i].low.cost
    @tried[at] = choice
  }

  spec priced = self
  if left >= 0 { (@low, @spare) = (scale, left) } else { @high = scale }

  var kept = 0
  for at in 0..@open.size {
    invariant every k in at..@open.size {
      @open[k] == priced.open[k] and @brackets[@open[k]].low == priced.brackets[@open[k]].low
    }

    invariant every a in 0..kept {
      every b in at..@open.size { @open[a] < priced.open[b] }
    }

    // If the cash is enough, what was tried becomes the low end, and its cost goes with it.
    invariant @brackets.sum(bracket => bracket.low.cost.units)
      == priced.brackets.sum(bracket => bracket.low.cost.units)
        + if left >= 0 { priced.extra_cents(at) } else { 0 }

    i = @open[at]
    edit bracket = @brackets[i]
    if left >= 0 { bracket.low = @tried[at] } else { bracket.high_lots = @tried[at].lots }
    @open[kept] = i
    kept += Int(bracket.low.lots != bracket.high_lots)
  }

  @open.truncate(kept)
  left
}
