import ./limits { Limits }
import ./portfolio { Holding, Limit, Portfolio }
import ./room { Setting }
import ./samples { free, uniform }
import ./trades { Terms }

// Returns the settled changes, in whole units, for a building of 600 and two fine holdings.
fn settled(max_sales: Limit, changes: [F64]) -> List<F64> {
  holdings = [Holding { ..free(600, 1.0), lot: 600 }, free(300, 1.0), free(100, 1.0)]
  (held, limits) = (Portfolio { holdings, cash: 0 }, Limits { max_sales })
  covariance = uniform([0.1; 3], 0.0)
  setting = Setting { held, covariance, terms: Terms {}, limits }
  ranges = setting.ranges(1000)
  region = Region.of(setting, ranges, false) else never
  settle(region, ranges, changes).changes.map(change => change.round())
}

test "if the allowance can't sell a building, the others are planned around it" {
  // With the building fixed, the closest is to put all the rest in one holding.
  expect settled(50, [-400.0, 150.0, 250.0]) == [0.0, 100.0, -100.0]
}

test "a building is sold whole if that ends closer, though keeping it is nearer the aim" {
  expect settled(100, [-250.0, 50.0, 200.0]) == [-600.0, 200.0, 400.0]
}
