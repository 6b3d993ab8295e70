// What rounding keeps true as it goes, so that every way can be traded.
part of rounding

// What `toward` was called with.
spec data Request { goals: List<F64?>, held: Portfolio, terms: Terms }

// The rules for one holding's lots, which are all but the one about cash.
spec fn Request.allows(self, at: Int, lots: Int) -> Bool {
  holding = @held.holdings.get(at) else return false
  trades.is_allowed(lots * holding.lot, holding)
    and trades.is_large_enough(lots * holding.lot, holding.price, @terms)
    and (lots == 0 or @goals.get(at) is some(some(_)))
}

// The order is for a holding that may be traded, and its limits are within the rules.
spec fn Order.is_for(self, request: Request) -> Bool {
  holding = request.held.holdings.get(@at) else return false
  request.goals.get(@at) is some(some(_))
    and not holding.is_locked
    and @price == holding.price
    and @lot == holding.lot
    and @allowed.is_for(holding, request.terms)
}

spec fn Order.offers(self, choice: Choice, fees: Fees) -> Bool {
  @allowed.has(choice.lots)
    and choice.cost.units == trades.cost_cents(choice.lots * @lot, @price, fees)
}

spec fn Order.has_chosen(self, choice: Choice, before: Order) -> Bool {
  @chosen == choice
    and (@at, @price, @lot) == (before.at, before.price, before.lot)
    and @allowed == before.allowed
}

spec fn Draft.has(self, order: Order) -> Bool {
  order.is_for(@request)
    and order.offers(order.chosen, @fees)
    and @lots.get(order.at) == order.chosen.lots
}

// So no holding has two orders.
spec fn are_in_order(orders: [Order]) -> Bool {
  every i in 0..orders.size {
    every k in 0..i { orders[k].at < orders[i].at }
  }
}

spec fn Draft.has_all(self, orders: [Order]) -> Bool {
  are_in_order(orders) and every order in orders { @has(order) }
}

// The cash that the search has to share out.
spec fn ScaleSearch.budget(self) -> Int {
  @spare.units + @brackets.sum(bracket => bracket.low.cost.units)
}

// What the first `count` choices that were tried cost, beyond those at the low end.
spec fn ScaleSearch.extra_cents(self, count: Int) -> Int {
  range_list(0, count).sum(at => extra_at(@brackets, @open, @tried, at))
}

spec fn extra_at(brackets: [Bracket], open: [Size], tried: [Choice], at: Int) -> Int {
  (some(i), some(choice)) = (open.get(at), tried.get(at)) else return 0
  bracket = brackets.get(i) else return 0
  choice.cost.units - bracket.low.cost.units
}

spec fn ScaleSearch.is_for(self, orders: [Order]) -> Bool {
  @spare >= 0
    and @brackets.size == orders.size
    and (every i, order in orders { order.offers(@brackets[i].low, @fees) })
    and every at in 0..@open.size {
      every k in 0..at { @open[k] < @open[at] }
    }
}

proof fn limits_keep_the_rules(order: Order, request: Request, lots: Int) {
  require order.is_for(request), order.allowed.has(lots)

  claim request.allows(order.at, lots)
}

// A fee takes at most 5% of a trade, and then at most half.
proof fn sale_covers_its_fee(order: Order, request: Request, lots: Int) {
  require order.is_for(request), order.allowed.has(lots), lots <= 0

  claim trades.cost_cents(lots * order.lot, order.price, request.terms.fees) <= 0
}

proof fn one_trade_changes(held: Portfolio, fees: Fees, all: [Int], at: Int, lots: Int) {
  require 0 <= at < all.size

  claim trades.cents_left(held, fees, all.with_item_at(at, lots))
    == trades.cents_left(held, fees, all)
      + trades.lots_cents(held, fees, at, all[at])
      - trades.lots_cents(held, fees, at, lots)

  changed = all.with_item_at(at, lots)
  sum_differs_at(
    range_list(0, all.size),
    at,
    i => trades.lots_cents(held, fees, i, all[i]),
    i => trades.lots_cents(held, fees, i, changed[i]),
  )
}

proof fn some_are_in_order(orders: [Order], keep: fn(Order) -> Bool) {
  require are_in_order(orders)

  claim are_in_order(orders.filter(keep))

  last = orders.last() else return
  others = orders[..orders.size - 1]
  some_are_in_order(others, keep)
  prove every order in others.filter(keep) { order.at < last.at }
}
