// The rules that a list of trades has to keep, limits included, in the plainest arithmetic.
import ./limits { Limits }
import ./money
import ./portfolio { Portfolio }
import ./proposal { Proposal }
import ./trades { Terms, TradeList }

pub fn lots_of(proposed: Proposal) -> List<Int> {
  after = proposed.after()
  List.filled_by(after.holdings.size, i => {
    (after.holdings[i].quantity - proposed.held.holdings[i].quantity) / after.holdings[i].lot
  })
}

// Every holding here is taken to vary.
pub data Rules { held: Portfolio, terms: Terms, limits: Limits }

// Returns the list, if it can be traded and keeps both limits.
pub fn Rules.list(self, lots: [Int]) -> TradeList? {
  list = try TradeList.of(@held, @terms.fees, lots)
  after = list.after()
  for i, holding in @held.holdings {
    if lots[i] != 0 and not @is_large_enough(i, lots[i]) { return none }
    if lots[i] > 0 and (@is_over(after, i) or holding.target == 0.0) { return none }
  }

  allowed = i128(@held.total_value().units) * (@limits.max_sales else 100).units
  if i128(list.sales().units) * 1_000_000 <= allowed { list } else { none }
}

fn Rules.is_large_enough(self, i: Int, lots: Int) -> Bool {
  holding = @held.holdings[i]
  i128(lots.abs() * holding.lot) * holding.price.units
    >= i128(@terms.smallest_trade().units) * 10_000
}

fn Rules.is_over(self, after: Portfolio, i: Int) -> Bool {
  limit = @limits.max_weights.get(i) else return false
  i128(after.holdings[i].value().units) * 1_000_000 > i128(after.total_value().units) * limit.units
}

// Returns the holdings that are over, though more of them could have been sold.
pub fn Rules.still_over(self, after: Portfolio) -> List<Int> {
  List.filled_by(@held.holdings.size, i => i).filter(i => {
    holding = @held.holdings[i]
    @is_over(after, i)
      and not holding.is_locked
      and after.holdings[i].quantity >= holding.lot
      and @is_large_enough(i, holding.quantity / holding.lot)
  })
}

// Returns whether some holding with a target could take more, and leave no more holdings over.
pub fn Rules.leaves_spare_cash(self, lots: [Int]) -> Bool {
  over = @still_over((@list(lots) else panic("it keeps the limits")).after())
  for i, holding in @held.holdings {
    if holding.is_locked or holding.target == 0.0 { continue }

    var more = copy lots
    more[i] += 1
    if more[i] != 0 and not @is_large_enough(i, more[i]) {
      least = money.quantity_worth(@terms.smallest_trade(), holding.price).ceil_div(holding.lot)
      more[i] = if more[i] < 0 { 0 } else { least }
    }

    after = (@list(more) else continue).after()
    if not @is_over(after, i) and over.size == @still_over(after).size { return true }
  }

  false
}
