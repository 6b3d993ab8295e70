import ./samples { free }

// The smallest trade is 3 lots.
fn allowed_for(quantity: Int) -> AllowedLots {
  AllowedLots.of(Holding { ..free(quantity, 1.0), lot: 10 }, Terms { min_trade: 21 })
}

test "stepping up from the lowest trade skips those that are too small" {
  allowed = allowed_for(59)
  var steps: List<Int> = [allowed.lowest]
  for _ in 0..5 { steps.push(allowed.next_after(steps[steps.size - 1])) }
  expect steps == [-5, -4, -3, 0, 3, 4]
  expect [-6, -4, -2, 0, 2, 3].map(lots => allowed.at_most(lots)) == [-5, -4, -3, 0, 0, 3]
}

test "a trade that's too small goes to the nearer of none and the smallest" {
  expect [-1e300, -3.5, -1.5, -1.4, 1.4, 1.5, 4.4].map(lots => allowed_for(59).nearest(lots))
    == [-5, -4, -3, 0, 0, 3, 4]
}

test "a holding can be sold only if its whole lots make the smallest trade" {
  expect allowed_for(30).can_sell() and not allowed_for(29).can_sell()
}
