import random
import ./money { Amount }
import ./plain_rounding
import ./samples { free, locked }
import ./trades { TradeList }

fn in_lots(quantity: Int, lot: Int) -> Holding { Holding { ..free(quantity, 1.0), lot } }

fn ways(
  take holdings: List<Holding>,
  cash: Amount,
  goals: [F64?],
  terms: Terms = Terms {},
) -> List<List<Int>> {
  toward(goals, Portfolio { holdings, cash }, terms)
}

test "goals that are whole lots are met exactly" {
  expect ways([in_lots(900, 100), in_lots(100, 10), locked(70, none)], 0, [400.0, 600.0, none])
    == [[-5, 50, 0]]
}

test "fees come out of every holding in proportion" {
  terms = Terms { fees: Fees { fixed: 5 } }
  expect ways([free(0, 1.0), free(0, 1.0)], 1000, [300.0, 700.0], terms) == [[297, 693]]
}

test "fine lots make room for a coarse one" {
  expect ways([in_lots(0, 300), free(0, 1.0)], 1000, [260.0, 740.0]) == [[1, 700]]
}

test "what a coarse lot leaves over is either spent or kept" {
  expect ways([in_lots(0, 600), free(0, 1.0)], 1000, [860.0, 140.0]) == [[1, 400], [1, 147]]
}

test "of lots that tie, we buy as many as we can pay for" {
  holdings = List.filled(3, in_lots(0, 100))
  expect ways(holdings, 240, [80.0, 80.0, 80.0]) == [[1, 1, 0]]
}

test "an odd lot stays when the rest is sold" {
  expect ways([in_lots(250, 100), free(0, 1.0)], 0, [0.0, 200.0]) == [[-2, 200]]
}

test "a trade that's too small for its fee isn't made" {
  terms = Terms { fees: Fees { fixed: 10 } }
  expect ways([free(520, 1.0), free(480, 1.0)], 0, [500.0, 500.0], terms) == [[0, 0]]
}

test "a trade of exactly the smallest size is made, and one a cent smaller isn't" {
  terms = each(Terms { fees: Fees { fixed: 10 } }, Terms { min_trade: 200 })
  holding = Holding { ..free(0, 1.0), price: 0.01 }
  expect ways([holding], 200 + terms.fees.fixed, [200.0], terms) == [[20_000]]
  expect ways([holding], 199.99 + terms.fees.fixed, [199.99], terms) == [[0]]
  expect ways([Holding { ..holding, quantity: 20_000 }], 0, [0.0], terms) == [[-20_000]]
  expect ways([Holding { ..holding, quantity: 19_999 }], 0, [0.0], terms) == [[0]]
}

test "all is spent even when there are more lots than a float can count" {
  dear = Holding { ..free(3231, 1.0), price: 722895536.284835 }
  cheap = Holding { ..free(0, 1.0), price: 0.0001 }
  held = Portfolio { holdings: [dear, cheap], cash: 0 }
  fees = Fees { percent: 8.348 }
  goal = F64(dear.value()) / 2.0
  list = TradeList.of(held, fees, toward([goal, goal], held, Terms { fees })[0])
    else panic("it can't be traded")
  bought = list.trades[1]
  expect Trade.of(bought.quantity + 1, cheap.price, fees).cost() - bought.cost() > list.cash_after
}

data Weighted { quantity: u16, price: money.Price, lot: u8, weight: u8, is_locked: Bool }

test "every way can be traded, and the first spends all that it can" (
  drawn: List<Weighted>,
  cash: u32,
  fixed: u8,
  percent: trades.FeePercent,
  min_trade: u16,
) {
  holdings = drawn.map(one => Holding {
    ..free(one.quantity, 1.0),
    price: one.price,
    lot: Int(one.lot) + 1,
    is_locked: one.is_locked,
  })

  held = Portfolio { holdings, cash: Money.units(cash) }
  terms = Terms { fees: Fees { fixed: Money(fixed), percent }, min_trade: Money(min_trade) }
  budget = F64(held.cash + holdings.filter(one => not one.is_locked).sum(one => one.value()))
  weights = drawn.filter(one => not one.is_locked).sum(one => Int(one.weight) + 1)
  goals: List<F64?> = drawn.map(one => {
    if one.is_locked { none } else { budget * F64(Int(one.weight) + 1) / F64(weights) }
  })

  expect toward(goals, held, terms) == plain_rounding.toward(goals, held, terms)
  for way, lots in toward(goals, held, terms) {
    list = TradeList.of(held, terms.fees, lots) else panic("it can't be traded")
    for i, trade in list.trades {
      expect trade.quantity == 0
        or trade.amount.abs() >= max(terms.min_trade, terms.fees.fixed * 20)

      // A holding that we're buying, and that's still short of its goal, is out of our reach.
      holding = list.after().holdings[i]
      if way == 0 and trade.quantity > 0 and F64(holding.value()) < (goals[i] else 0.0) {
        one_more = Trade.of(trade.quantity + holding.lot, holding.price, terms.fees)
        expect one_more.cost() - trade.cost() > list.cash_after
      }
    }
  }
}

test "the search finds what a plain bisection does, with ties and with goals of 0" (seed: u16) {
  var rng = random.new(seed)
  kinds = List.filled_by(each(2, 30), _ => {
    price = money.PerUnit.units(rng.between(1_000_000, 400_000_000))
    (Holding { ..in_lots(rng.below(3000), Int(10).pow(rng.below(3))), price }, F64(rng.below(4)))
  })

  drawn = List.filled_by(30, _ => kinds[rng.below(kinds.size)])
  held = Portfolio { holdings: drawn.map(one => one.0), cash: Money(rng.below(100_000)) }
  weights = max(drawn.map(one => one.1).sum(), 1.0)
  goals = drawn.map(one => some(F64(held.total_value()) * one.1 / weights))
  terms = Terms { fees: Fees { fixed: 9.95, percent: 0.05 }, min_trade: each(0, 50_000) }
  expect toward(goals, held, terms) == plain_rounding.toward(goals, held, terms)
}
