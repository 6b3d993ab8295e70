// What the family holds, and how it wants the risk to be shared.
import ./money { Cash, Money, Percent, Price }

// Targets are relative, so they can be percentages, fractions or plain ratios. The range keeps the
// solver's arithmetic far from overflow.
pub type Target = F64 where it == 0.0 or 1e-6 <= it <= 1e9

pub type Quantity = Int where it >= 0
pub type Lot = Int where it >= 1

// A maximum weight, or a limit on sales, as a percentage of the portfolio.
pub type Limit = Percent where 0 <= it <= 100, "must be from 0 to 100"

pub data Holding {
  name: Text,
  quantity: Quantity,
  price: Price,
  lot: Lot,
  target: Target?,  // Only a locked holding goes without one.
  is_locked: Bool,
}

pub data Portfolio { holdings: List<Holding>, cash: Cash }

pub fn Holding.value(self) -> Money { money.value(@quantity, @price) }

// Returns what each holding is worth, for the arithmetic of risk.
pub fn Portfolio.values(self) -> List<F64> {
  claim result.size == @holdings.size
  claim every i, holding in @holdings {
    identical(result[i], F64(money.value(holding.quantity, holding.price)))
  }

  @holdings.map(holding => F64(holding.value()))
}

// Returns what each holding would be worth after trading these lots of it.
pub fn Portfolio.values_after(self, lots: [Int]) -> List<F64> {
  List.filled_by(lots.size, i => {
    holding = @holdings[i]
    F64(money.value(holding.quantity + lots[i] * holding.lot, holding.price))
  })
}

pub fn Portfolio.total_value(self) -> Money { @holdings.sum(holding => holding.value()) + @cash }

// It's the other portfolio, as if its file locked these holdings, and left their targets blank.
pub spec fn Portfolio.is_with_locked(self, other: Portfolio, positions: [Int]) -> Bool {
  @cash == other.cash
    and @holdings.size == other.holdings.size
    and every i, holding in other.holdings {
      if positions.has(i) {
        identical(@holdings[i], Holding { ..holding, target: none, is_locked: true })
      } else {
        identical(@holdings[i], holding)
      }
    }
}

pub fn Portfolio.with_locked(self, positions: [Int]) -> Portfolio {
  claim result.is_with_locked(self, positions)

  var holdings = copy @holdings
  for i in positions { (holdings[i].target, holdings[i].is_locked) = (none, true) }
  Portfolio { holdings, cash: @cash }
}
