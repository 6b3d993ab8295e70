// Lists of trades that can really be made. Nothing outside this module can make or change one, so
// its claims hold for whatever is printed or tested.
import ./money { Amount, Cash, Money, Percent, Price }
import ./portfolio { Holding, Portfolio }

// With this limit, and the smallest trade that the terms allow, a sale always covers its own fee.
pub type FeePercent = Percent where 0 <= it <= 50, "must be from 0 to 50"

// Each trade pays both.
pub data Fees { fixed: Amount = 0, percent: FeePercent = 0 }

// A trade is worth at least this many fixed fees, so that they never take more than 5% of it.
const min_fees_per_trade = 20

pub data Terms { fees: Fees = Fees {}, min_trade: Amount = 0 }

pub fn Terms.smallest_trade(self) -> Money {
  max(max(@min_trade, @fees.fixed * min_fees_per_trade), 0.01)
}

// A trade is worth at least a cent, the least that was asked for, and 20 fixed fees.
pub spec fn is_large_enough(quantity: Int, price: Price, terms: Terms) -> Bool {
  cents = money.value_cents(max(quantity, -quantity), price)
  quantity == 0
    or (cents >= 1 and cents >= terms.min_trade.units and cents >= 20 * terms.fees.fixed.units)
}

// `quantity` and `amount` are negative for a sale. A holding that's left alone has a quantity of 0.
pub data Trade { quantity: Int, amount: Money, fee: Money }

// The amount is the quantity times the price, and the fee is the fixed one plus its percentage of
// the amount. Each is within half a cent, and a half goes up.
pub spec fn is_priced(trade: Trade, price: Price, fees: Fees) -> Bool {
  if trade.quantity == 0 { return trade.amount == 0 and trade.fee == 0 }

  traded_cents = max(trade.amount.units, -trade.amount.units)
  percent_fee_cents = trade.fee.units - fees.fixed.units
  -5_000 < traded_cents * 10_000 - trade.quantity.abs() * price.units <= 5_000
    and trade.amount.units * trade.quantity >= 0
    and -500_000 < percent_fee_cents * 1_000_000 - traded_cents * fees.percent.units <= 500_000
}

// What trading this quantity takes out of our cash.
pub spec fn cost_cents(quantity: Int, price: Price, fees: Fees) -> Int {
  if quantity == 0 { return 0 }

  value = money.value_cents(max(quantity, -quantity), price)
  fee = fees.fixed.units + (value * fees.percent.units + 500_000) / 1_000_000
  if quantity > 0 { fee + value } else { fee - value }
}

pub inline fn Trade.of(quantity: Int, price: Price, fees: Fees) -> Trade {
  claim result.quantity == quantity and is_priced(result, price, fees)
  claim result.amount.units + result.fee.units == cost_cents(quantity, price, fees)

  // A purchase never brings cash in, and a sale never costs more than its fee.
  claim result.fee >= 0
  claim if quantity > 0 { result.amount >= 0 } else { result.amount <= 0 }

  if quantity == 0 { return Trade { quantity, amount: 0, fee: 0 } }

  value = money.value(quantity.abs(), price)

  // The amount is split at a million cents, so that neither product can overflow.
  (millions, rest) = (value.units / 1_000_000, value.units % 1_000_000)
  percent_fee = millions * fees.percent.units + (rest * fees.percent.units + 500_000) / 1_000_000
  amount = if quantity > 0 { value } else { -value }
  Trade { quantity, amount, fee: fees.fixed + Money.units(percent_fee) }
}

// Returns what the trade takes out of our cash.
pub fn Trade.cost(self) -> Money { @amount + @fee }

pub spec fn is_allowed(quantity: Int, holding: Holding) -> Bool {
  quantity % holding.lot == 0
    and holding.quantity + quantity >= 0
    and (quantity == 0 or not holding.is_locked)
}

// `trades` has one item for each holding, so no holding is both bought and sold.
pub type TradeList {
  pub readonly before: Portfolio,
  pub readonly fees: Fees,
  pub readonly trades: List<Trade>,
  pub readonly cash_after: Cash,
}
  claim @trades.size == @before.holdings.size
  claim every i in 0..@trades.size { is_allowed(@trades[i].quantity, @before.holdings[i]) }
  claim every i in 0..@trades.size { is_priced(@trades[i], @before.holdings[i].price, @fees) }
  claim @cash_after == @before.cash - @trades.sum(trade => trade.amount + trade.fee)

// The cash that trading these lots of each holding would leave.
pub spec fn cents_left(held: Portfolio, fees: Fees, lots: [Int]) -> Int {
  held.cash.units - range_list(0, lots.size).sum(i => lots_cents(held, fees, i, lots[i]))
}

pub spec fn lots_cents(held: Portfolio, fees: Fees, at: Int, lots: Int) -> Int {
  holding = held.holdings.get(at) else return 0
  cost_cents(lots * holding.lot, holding.price, fees)
}

pub spec fn can_trade(held: Portfolio, fees: Fees, lots: [Int]) -> Bool {
  lots.size == held.holdings.size
    and (every i, holding in held.holdings { is_allowed(lots[i] * holding.lot, holding) })
    and cents_left(held, fees, lots) >= 0
}

// Prices the given number of lots of each holding, which is negative for a sale. Returns none if
// that would trade a locked holding, sell what we don't have or overdraw our cash.
pub fn TradeList.of(before: Portfolio, fees: Fees, lots: [Int]) -> TradeList? {
  require lots.size == before.holdings.size

  claim (result is not none) == can_trade(before, fees, lots)
  claim if result is some(list) {
    identical(list.before, before)
      and list.fees == fees
      and every i in 0..lots.size { list.trades[i].quantity == lots[i] * before.holdings[i].lot }
  }

  var trades = List<Trade>(), cash: Money = before.cash
  for i, holding in before.holdings {
    invariant cash.units
      == before.cash.units - range_list(0, i).sum(k => lots_cents(before, fees, k, lots[k]))

    quantity = lots[i] * holding.lot
    if quantity < -holding.quantity or (holding.is_locked and quantity != 0) { return none }

    trade = Trade.of(quantity, holding.price, fees)
    cash -= trade.cost()
    trades.push(trade)
  }

  TradeList { before, fees, trades, cash_after: try Cash.of(cash) }
}

pub fn TradeList.after(self) -> Portfolio {
  claim result.cash == @cash_after and result.holdings.size == @before.holdings.size
  claim every i in 0..@trades.size {
    result.holdings[i].quantity == @before.holdings[i].quantity + @trades[i].quantity
  }

  // Prices and targets stay as they were, so a gain in balance can only come from the trades.
  claim every i, holding in @before.holdings {
    identical(Holding { ..result.holdings[i], quantity: holding.quantity }, holding)
  }

  // Whatever the trades were, we still have exactly what was locked.
  claim every i in 0..@trades.size {
    if @before.holdings[i].is_locked { identical(result.holdings[i], @before.holdings[i]) }
  }

  var holdings = List<Holding>()
  for i, holding in @before.holdings {
    holdings.push(Holding { ..holding, quantity: holding.quantity + @trades[i].quantity })
  }

  Portfolio { holdings, cash: @cash_after }
}

pub fn TradeList.purchases(self) -> Money { @trades.sum(trade => max(trade.amount, 0)) }
pub fn TradeList.sales(self) -> Money { @trades.sum(trade => max(-trade.amount, 0)) }
pub fn TradeList.total_fees(self) -> Money { @trades.sum(trade => trade.fee) }

// The totals that the report prints account for every cent.
pub proof fn totals_balance(list: TradeList) {
  claim list.before.cash + list.sales() - list.purchases() - list.total_fees() == list.cash_after
}
