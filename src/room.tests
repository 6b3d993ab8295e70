import ./samples { free, locked, uniform }

// The first holding has this maximum. It's one of three, and they're worth 1,000 in all.
fn bounds(holding: Holding, limit: Limit, excess: Excess, terms: Terms = Terms {}) -> [Int; 3] {
  others = [locked(900 - holding.quantity, none), free(100, 1.0)]
  held = Portfolio { holdings: [holding] + others, cash: 0 }
  covariance = uniform([0.1, 0.1, 0.0], 0.0)
  limits = Limits { max_weights: Map.of_pairs([(0, limit)]) }
  [range] = Setting { held, covariance, terms, limits, excess }.ranges(1000)
    else panic("the others are locked, or never vary")
  [range.allowed.lowest, range.full, range.highest]
}

fn in_tens(quantity: Int, target: F64 = 1.0) -> Holding {
  Holding { ..free(quantity, target), lot: 10 }
}

test "a holding may be bought up to its maximum exactly" {
  excess = each(Excess.all)
  expect bounds(in_tens(100), 30, excess) == [-10, 20, 20]
  expect bounds(in_tens(100), 29.9999, excess) == [-10, 19, 19]
}

test "a holding that's over its maximum is sold down, or may stay, but is full either way" {
  expect bounds(in_tens(305), 20, :sell_down) == [-30, -11, -11]
  expect bounds(in_tens(305), 20, :may_stay) == [-30, -11, 0]
}

test "an odd lot stays, and so does a holding that's too small to sell" {
  expect bounds(in_tens(305), 0, :sell_down) == [-30, -30, -30]
  expect bounds(in_tens(305), 0, :sell_down, Terms { min_trade: 301 }) == [0, 0, 0]
}

test "no bound is a trade that's too small" {
  terms = Terms { min_trade: 50 }
  expect bounds(in_tens(100), 14, :sell_down, terms) == [-10, 0, 0]
  expect bounds(in_tens(100), 9, :sell_down, terms) == [-10, -5, -5]
}

test "a holding with a target of 0 is never bought, and takes no spare cash" {
  expect bounds(in_tens(100, 0.0), 30, each(Excess.all)) == [-10, -10, 0]
  expect bounds(in_tens(100, 0.0), 5, :sell_down) == [-10, -10, -5]
}
