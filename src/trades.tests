import ./samples { free, locked }

const fees = Fees { fixed: 1, percent: 0.1 }

test "a trade's amount and fee are each rounded to the cent" {
  expect Trade.of(0, 10, fees) == Trade { quantity: 0, amount: 0, fee: 0 }
  expect Trade.of(3, 1.665, fees) == Trade { quantity: 3, amount: 5.00, fee: 1.01 }
  expect Trade.of(-3, 1.665, fees) == Trade { quantity: -3, amount: -5.00, fee: 1.01 }
  expect Trade.of(3, 1.664, fees) == Trade { quantity: 3, amount: 4.99, fee: 1.00 }
}

fn three_holdings(cash: Cash) -> Portfolio {
  holdings: List<Holding> = [Holding { ..free(250, 1.0), lot: 100 }, free(0, 1.0), locked(50, 1.0)]
  Portfolio { holdings, cash }
}

test "sales pay for purchases and fees" {
  list = TradeList.of(three_holdings(5), fees, [-2, 190, 0]) else panic("that's affordable")
  expect (list.sales(), list.purchases(), list.total_fees()) == (200, 190, 2.39)
  expect list.cash_after == 12.61
  expect list.after().holdings.map(holding => holding.quantity) == [50, 190, 50]
}

test "the last cent can be spent, but no more" {
  expect TradeList.of(three_holdings(101.10), fees, [0, 100, 0])?.cash_after == 0
  expect TradeList.of(three_holdings(101.09), fees, [0, 100, 0]) is none
}

test "selling too much, or trading what's locked, is refused" {
  expect TradeList.of(three_holdings(1000), fees, each([-3, 0, 0], [0, 0, 1], [0, 0, -1])) is none
}
