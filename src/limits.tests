import ./samples { free }
import ./trades { Fees }

test most_of {
  1000.00, 12.5               => 125.00
  0.99, 50                    => 0.49
  1000.00, 0                  => 0.00
  10_000_000_000_000, 99.9999 => 9_999_990_000_000.00
}

// Trades two holdings of 800 and 100, with 100 in cash.
fn listed(lots: [Int], fee: money.Amount = 0) -> TradeList {
  held = Portfolio { holdings: [free(800, 1.0), free(100, 1.0)], cash: 100 }
  TradeList.of(held, Fees { fixed: fee }, lots) else panic("that's affordable")
}

test "a purchase may reach the maximum exactly, unless a fee shrinks the total" {
  limits = Limits { max_weights: Map.of_pairs([(1, Limit(15))]) }
  expect limits.allows(listed([0, 50]))
  expect not limits.allows(listed([0, 51]))
  expect not limits.allows(listed([0, 50], fee: 0.01))
}

test "a holding that isn't bought may stay over" {
  limits = Limits { max_weights: Map.of_pairs([(0, Limit(10))]) }
  list = listed([each(0, -100), 50])
  expect limits.allows(list) and limits.over(list.after()) == [0]
  expect not limits.allows(listed([1, 0]))
}

test "sales count before fees, and against today's total with its cash" {
  limits = Limits { max_sales: 10 }
  fee: money.Amount = each(0, 5)
  expect limits.allows(listed([-60, -40], fee)) and limits.allows(listed([-100, 150], fee))
  expect not limits.allows(listed([-60, -41], fee))
}
