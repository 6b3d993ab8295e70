import ./samples { periods_of }

test "weights drift, and fees count against the gain" {
  // The portfolio cost 250, and is worth 200, 300, 150 and then 175.
  outcome = hold([100.0, 50.0], 50.0, 250.0, periods_of([[1.0, 0.0], [-0.5, -1.0], [0.25, 9.0]]))
  expect outcome.gain.is_near(-0.3, 1e-12) and outcome.worst_fall.is_near(0.5, 1e-12)

  // Its returns are 1/2, -1/2 and 1/6, and the second holding's part in them is 0, -1/6 and 0.
  expect (outcome.risk.total.powi(2)).is_near(7.0 / 27.0, 1e-12)
  expect (outcome.risk.contributions[1] * outcome.risk.total).is_near(5.0 / 108.0, 1e-12)
}

test "losing everything is final" {
  outcome = hold([100.0], 0.0, 100.0, periods_of([[-1.0], [5.0], [5.0]]))
  expect outcome.gain == -1.0 and outcome.worst_fall == 1.0
}

test "holding nothing neither gains nor loses" {
  outcome = hold([0.0], 0.0, 0.0, periods_of([[0.1], [-0.2]]))
  expect outcome.gain == 0.0 and outcome.worst_fall == 0.0 and outcome.risk.total == 0.0
}

test "risk that's lost in the rounding of a hedge counts as none" {
  // The gains of the first period cancel to twelve places, which leaves too few to add up.
  rows: List<List<F64>> = [[0.1, 0.2, -0.300000000001], [0.0, 0.0, 0.0], [0.0, 0.0, 0.0]]
  outcome = hold([100.0, 100.0, 100.0], 0.0, 300.0, periods_of(rows))
  expect outcome.risk.total == 0.0 and outcome.risk.contributions == [0.0, 0.0, 0.0]
}
