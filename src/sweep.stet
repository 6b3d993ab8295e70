// The inner loop that goes through the returns a period at a time.
import ./history { Period }
import ./symmetric { lanes }

// Passes each period's returns, less `base`, to `visit`. A blank is 0.
pub inline fn each_change(periods: [Period], base: [F64], visit: fn([F64])) {
  // The cells are padded with zeros, so that they can be taken a vector at a time.
  var changes = List.filled(base.size.round_up(2 * lanes), 0.0)
  rows = periods.map(period => period.returns.row())
  for at, row in rows {
    row.subtract(base, edit changes[..base.size], rows[min(at + 2, rows.size - 1)])
    visit(changes)
  }
}
