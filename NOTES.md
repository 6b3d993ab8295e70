# Notes

## Open questions about the spec
- **Should a locked holding's share count toward the balance?** Balancing the rest usually lowers the
  total risk, and so raises the locked holding's share of it. The user decides for each one. With a
  target it counts, and may leave no trades that help. With a blank target it doesn't.
- **How much improvement is worth its fees?** The spec only asks for some. We propose any that's at
  least 0.01 points, and don't weigh it against the fees, or against taxes.
- **Are there fractional units, short positions or several currencies?** We assume not. The first two
  are refused, and all prices and returns are taken to be in one currency.

## Rules that must always hold
1. Every trade is a whole number of lots, and never sells more than we hold.
2. The cash adds up to the cent, fees included, and we never spend cash that we don't have.
3. A locked holding is never bought or sold.
4. The holdings' contributions to risk add up to the total risk.
5. Trades are proposed only if, once rounded to lots, they bring us closer to our targets.
6. The test on later data chooses its trades without seeing any of the returns that it's judged on.

## Other rules
- Amounts and fees round to the nearest cent, with halves going up. Holdings are valued the same way,
  so with prices finer than a cent, the total value may move by a cent a holding beyond the fees.
- An odd lot is never sold, even for a target of 0.
- Cash is invested along with the trades, apart from what rounding leaves. If no trades improve the
  balance, it stays as cash.
- Of two lists of trades within 0.01 points of each other, the one that goes less far is preferred.
- Trades that would leave the holdings with targets carrying no risk at all are never proposed.
- A holding whose returns never vary isn't traded, and its target is ignored.
- A holding that hedges what can't be sold, so strongly that it can't carry its share of risk, is left
  as it is. The rest are balanced, and the report says so.
- The report's Target column is a share of the total risk, so it shrinks by whatever the holdings
  without a target carry.
- Rows of returns may come in any order, and columns for things that aren't held are ignored. A
  repeated date, or a blank after a holding's first return, is refused.
- A holding that starts late is taken to have followed the older ones before then, as closely as it
  has since. Its volatility comes from its own returns.
- Yearly figures use the number of periods a year that the dates imply.
- The test needs three periods on each side of its start. With fewer it's skipped, or refused if
  `--test-from` was given.
- `--test-from` can change the last digits of `--csv covariance`, since the estimate is built on the
  test's. For the same options, the CSV and the report come from exactly the same estimate.
- In the test, cash earns nothing. A holding with fewer than three earlier returns isn't traded, adds
  nothing to the forecast, and earns nothing until its history starts.
- To keep the arithmetic in range, these are refused: a portfolio, a lot or an amount above ten
  trillion; a price outside 0.0001 to a billion, or with more than six places; a target other than 0
  outside a millionth to a billion; a return outside -1 to a million; and a fee above 50%.
