// Slow ways to find the best list that the limits allow, which share nothing with the search.
import random
import ./covariance { Covariance }
import ./plain_limits { Rules }
import ./risk { Targets }

// The closest that any list comes, and the closest among those that sell everything down.
pub data Best { any_list: F64 = F64.infinity(), sold_down: F64 = F64.infinity() }

// Tries every list. Each holding trades in single units that are worth 1.
pub fn try_all(rules: Rules, covariance: Covariance) -> Best {
  holdings = rules.held.holdings
  targets = Targets.of(holdings, covariance)
  var lists: List<(List<Int>, Int)> = [([], rules.held.total_value().to_int(:floor))]
  for holding in holdings {
    lists = lists.flat_map(((lots, left)) => {
      quantities = if holding.is_locked {
        [Int(holding.quantity)]
      } else {
        List.filled_by(max(left + 1, 0), n => n)
      }

      quantities.map(n => (lots + [n - holding.quantity], left - n))
    })
  }

  var best = Best {}
  for (lots, _) in lists {
    after = (rules.list(lots) else continue).after()
    if after.cash > 0 and rules.leaves_spare_cash(lots) { continue }

    distance = targets.distance(risk.measure(covariance, after.values()))
    best.any_list = min(best.any_list, distance)
    if rules.still_over(after).is_empty() { best.sold_down = min(best.sold_down, distance) }
  }

  best
}

// For fine lots and no fees. From each of many random lists, this moves money between two holdings
// whenever that comes closer, in smaller and smaller amounts.
pub fn wander(rules: Rules, covariance: Covariance, starts: Size) -> Best {
  var rng = random.new(1), best = Best {}
  for may_stay in [false, true] {
    for _ in 0..starts {
      var walk = Walk.new(rules, covariance, may_stay)
      if not walk.start(edit rng) { continue }

      distance = walk.descend(edit rng)
      best.any_list = min(best.any_list, distance)
      if not may_stay { best.sold_down = min(best.sold_down, distance) }
    }
  }

  best
}

// The cash counts as one more holding, at the end.
type Walk {
  cells: List<List<F64>>,
  shares: List<F64?>,
  today: List<F64>,
  values: List<F64>,
  fulls: List<F64>,  // Every holding has to reach this before any cash is kept.
  highs: List<F64>,
  movable: List<Int>,
  allowance: F64,
  marginals: List<F64> = [],
}

fn Walk.new(rules: Rules, covariance: Covariance, may_stay: Bool) -> Walk {
  (holdings, total) = (rules.held.holdings, F64(rules.held.total_value()))
  (size, today) = (holdings.size, rules.held.values() + [F64(rules.held.cash)])
  var fulls = List.filled(size + 1, 0.0), highs = List.filled(size + 1, total)
  for i, holding in holdings {
    most = total * F64(rules.limits.max_weights.get(i) else 100) / 100.0
    highs[i] = if holding.is_locked {
      today[i]
    } else if may_stay {
      max(most, today[i])
    } else {
      most
    }

    if holding.target == 0.0 { highs[i] = min(highs[i], today[i]) }
    if holding.target != 0.0 and not holding.is_locked { fulls[i] = most }
  }

  Walk {
    cells: List.filled_by(size + 1, a => List.filled_by(size + 1, b => if max(a, b) < size {
      covariance.at(a, b)
    } else {
      0.0
    })),
    shares: Targets.of(holdings, covariance).shares + [none],
    values: List.filled_by(size + 1, i => min(today[i], highs[i])),
    movable: List.filled_by(size + 1, i => i).filter(i => i == size or not holdings[i].is_locked),
    allowance: total * F64(rules.limits.max_sales else 100) / 100.0,
    today,
    fulls,
    highs,
  }
}

fn Walk.is_allowed(self) -> Bool {
  cash = @values.size - 1
  var sales = 0.0, are_full = true
  for i in 0..cash {
    sales += max(@today[i] - @values[i], 0.0)
    if @values[i] < @fulls[i] - 0.001 { are_full = false }
  }

  sales <= @allowance + 0.001 and (are_full or @values[cash] < 0.001)
}

// Invests the cash at random, and then makes some random moves. Returns false if there's no list.
fn Walk.start(edit self, edit rng: random.Rng) -> Bool {
  cash = @values.size - 1
  @values[cash] += @today.sum() - @values.sum()
  @marginals = @cells.map(row => List.filled_by(row.size, i => row[i] * @values[i]).sum())
  var order = copy @movable
  rng.shuffle(edit order)
  for i in order {
    @move(cash, i, min(max(@fulls[i] - @values[i], 0.0), @values[cash]))
  }

  if not @is_allowed() { return false }

  for _ in 0..rng.below(4 * order.size) {
    (from, to) = (rng.choice(order) else never, rng.choice(order) else never)
    amount = @most(from, to) * rng.float()
    @move(from, to, amount)
    if not @is_allowed() { @move(to, from, amount) }
  }

  true
}

fn Walk.most(self, from: Int, to: Int) -> F64 {
  max(min(@values[from], @highs[to] - @values[to]), 0.0)
}

fn Walk.move(edit self, from: Int, to: Int, amount: F64) {
  @values[from] -= amount
  @values[to] += amount
  for i, edit marginal in @marginals { marginal += amount * (@cells[to][i] - @cells[from][i]) }
}

fn Walk.distance(self) -> F64 {
  var shared = 0.0, squares = 0.0
  for i, share in @shares {
    if share is not none { shared += @values[i] * @marginals[i] }
  }

  for i, share in @shares {
    if share is some(wanted) {
      squares += (@values[i] * @marginals[i] / shared - wanted).powi(2)
    }
  }

  // Rounding can leave a trace of a holding that's all been sold.
  if shared > 1e-3 { squares.sqrt() } else { F64.infinity() }
}

fn Walk.descend(edit self, edit rng: random.Rng) -> F64 {
  var lowest = @distance(), step = @today.sum()
  while step > 1e-5 * @today.sum() / F64(@today.size) {
    before = lowest
    for _ in 0..40 * @movable.size {
      (from, to) = (rng.choice(@movable) else never, rng.choice(@movable) else never)
      amount = min(step * rng.float(), @most(from, to))
      if amount == 0.0 { continue }

      @move(from, to, amount)
      distance = @distance()
      if distance < lowest and @is_allowed() { lowest = distance } else { @move(to, from, amount) }
    }

    if not (before - lowest > 1e-5) { step /= 2.0 }
  }

  lowest
}
