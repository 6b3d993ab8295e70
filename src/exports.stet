// Writes results as CSV, for another program to read.
import csv
import ./covariance { Covariance }
import ./portfolio { Portfolio }
import ./trades { TradeList }

// The quantity and the amount are negative for a sale. With no trades, there's only the header.
pub fn trade_rows(proposed: TradeList?) -> Text {
  var out = csv.Writer.for_programs(',', line_ending: :lf)
  out.write_row(["name", "quantity", "price", "amount", "fee"])
  if proposed is some(list) {
    for i, trade in list.trades {
      if trade.quantity == 0 { continue }

      holding = list.before.holdings[i]
      price = holding.price.text().without_trailing_zeros()
      out.write_row([holding.name, "{trade.quantity}", price, "{trade.amount}", "{trade.fee}"])
    }
  }

  out.take_text()
}

// The covariances are of one period's returns, after shrinking.
pub fn covariance_rows(held: Portfolio, covariance: Covariance) -> Text {
  var out = csv.Writer.for_programs(',', line_ending: :lf)
  out.write_cell("name")
  for holding in held.holdings { out.write_cell(holding.name) }
  out.end_row()

  for row, holding in held.holdings {
    out.write_cell(holding.name)
    for column in 0..held.holdings.size { out.write_cell("{covariance.at(row, column)}") }
    out.end_row()
  }

  out.take_text()
}
