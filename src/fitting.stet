// Turns an aim into whole lots that keep any limits, and that leave no cash that could be invested.
import ./aim { Aim }
import ./bisect
import ./limits { most_of }
import ./money { Money }
import ./room { Range, Setting }
import ./trades { Fees, Trade }

// After this many guesses at the total, they only go down, so that they can't go around in circles.
const max_free_guesses = 8

// Returns the lots to trade of every holding, or none if the allowance doesn't cover the sales that
// have to be made.
//
// The maximums are parts of the total that the trades leave, which depends on their fees. So this
// guesses that total, and tries again until the guess is right, or at least not too high.
pub fn fit(aim: Aim, setting: Setting) -> List<Int>? {
  today = setting.held.total_value()
  var total = setting.highest_total(), guesses = 1
  loop {
    ranges = setting.ranges(total)
    if not setting.can_sell_enough(ranges) { return none }

    var so_far = Fit.toward(aim, ranges, setting)
    left = so_far.total(today)
    is_good_guess = left == total or (left > total and guesses > max_free_guesses)
    if not is_good_guess and not setting.limits.max_weights.is_empty() {
      (total, guesses) = (left, guesses + 1)
      continue
    }

    while so_far.top_up(today) {}
    var lots = List.filled(setting.held.holdings.size, 0)
    for i, range in ranges { lots[range.at] = so_far.lots[i] }
    return lots
  }
}

// The lots so far, with an item for each range, and the cash that they'd leave.
type Fit { ranges: [Range], fees: Fees, lots: List<Int>, cash: Money }

// Selling shares out the allowance, and buying the cash. Selling less counts as buying.
table Side | sign: Int {
  selling  | -1
  buying   | 1
}

// First sells all that the allowance covers, and then buys, or takes sales back, with all the cash.
fn Fit.toward(aim: Aim, ranges: [Range], setting: Setting) -> Fit {
  lots = ranges.map(range => min(range.highest, 0))
  var so_far = Fit { ranges, fees: setting.terms.fees, lots, cash: 0 }
  allowance = setting.allowance() - so_far.total_cost(:selling)
  _ = so_far.share_out(:selling, allowance, aim, ranges.map(range => range.allowed.lowest))

  // Beyond full, a holding keeps no more than its aim, however much cash is left.
  ends = List.filled_by(ranges.size, i => {
    max(ranges[i].nearest(aim.changes[i], ranges[i].full, ranges[i].highest), so_far.lots[i])
  })

  so_far.cash = so_far.share_out(:buying, setting.held.cash - so_far.total_cost(:buying), aim, ends)
  so_far
}

inline fn Fit.cost(self, side: Side, i: Size, lots: Int) -> Money {
  range = @ranges[i]
  match side {
    :selling => range.sales(lots)
    :buying => Trade.of(lots * range.holding.lot, range.holding.price, @fees).cost()
  }
}

inline fn Fit.extra_cost(self, side: Side, i: Size, lots: Int) -> Money {
  @cost(side, i, lots) - @cost(side, i, @lots[i])
}

fn Fit.total_cost(self, side: Side) -> Money {
  List.filled_by(@lots.size, i => @cost(side, i, @lots[i])).sum()
}

// Returns the trade that's at most this many lots further on.
fn Fit.moved(self, side: Side, i: Size, count: Int) -> Int {
  lots = @lots[i] + side.sign * count
  match side {
    :selling => if -lots < @ranges[i].allowed.least { 0 } else { lots }
    :buying => @ranges[i].allowed.at_most(lots)
  }
}

// Returns the trade that's furthest on the way to `end` and passes the test, or the chosen one.
inline fn Fit.furthest(self, side: Side, i: Size, end: Int, passes: fn(Int) -> Bool) -> Int {
  @moved(side, i, bisect.last_where(0, (end - @lots[i]).abs(), n => passes(@moved(side, i, n))))
}

// Moves the holdings toward their ends, as far as the budget allows, and returns what's left of it.
// They move together until one can't afford its next lot, and then the others go on without it.
fn Fit.share_out(edit self, side: Side, budget: Money, aim: Aim, ends: [Int]) -> Money {
  var spare = budget, open = List.filled_by(ends.size, i => Size(i))
  loop {
    open.retain(i => {
      @furthest(side, i, ends[i], lots => @extra_cost(side, i, lots) <= spare) != @lots[i]
    })

    if open.is_empty() { return spare }

    level = bisect.highest_where(tried => {
      var left = spare
      for i in open {
        left -= @extra_cost(side, i, @lots_at(side, i, aim, tried, ends[i]))
        if left < 0 { return false }
      }

      true
    })

    // Holdings that tie all step at the next level, and the budget may cover only some of them.
    for next in [level, level.nextafter(F64.infinity())] {
      for i in open {
        end = if next.is_finite() { @lots_at(side, i, aim, next, ends[i]) } else { ends[i] }
        lots = @furthest(side, i, end, tried => @extra_cost(side, i, tried) <= spare)
        spare -= @extra_cost(side, i, lots)
        @lots[i] = lots
      }
    }
  }
}

inline fn Fit.lots_at(self, side: Side, i: Size, aim: Aim, level: F64, end: Int) -> Int {
  change = aim.change_at(i, F64(side.sign) * level)
  @ranges[i].nearest(change, min(@lots[i], end), max(@lots[i], end))
}

// Returns what a trade takes from the total: its fee, and any cent that rounding values makes.
fn Fit.loss(self, i: Size, lots: Int) -> Money {
  @cost(:buying, i, lots) + @ranges[i].value_after(0) - @ranges[i].value_after(lots)
}

fn Fit.total(self, today: Money) -> Money {
  today - List.filled_by(@lots.size, i => @loss(i, @lots[i])).sum()
}

// If the guess was too low, some holdings may have room for more. This fills them one at a time, so
// long as their fees put no other over. Returns whether any took more.
fn Fit.top_up(edit self, today: Money) -> Bool {
  var total = @total(today), has_grown = false
  var least = List.filled_by(@lots.size, i => @least_total(i, total)).max() else 0
  for i, range in @ranges {
    limit = range.max_weight else continue
    if not range.is_wanted() { continue }

    without = total + @loss(i, @lots[i])
    end = max(range.most_lots(most_of(without, limit)), @lots[i])
    lots = @furthest(:buying, i, end, tried => {
      left = without - @loss(i, tried)
      @extra_cost(:buying, i, tried) <= @cash
        and left >= least
        and range.value_after(tried) <= most_of(left, limit)
    })

    if lots == @lots[i] { continue }

    @cash -= @extra_cost(:buying, i, lots)
    (@lots[i], total, has_grown) = (lots, without - @loss(i, lots), true)
    least = max(least, @least_total(i, total))
  }

  has_grown
}

// Returns how far the total can fall before a holding goes over, or 0 if it's over already.
fn Fit.least_total(self, i: Size, total: Money) -> Money {
  (limit, value) = (@ranges[i].max_weight else 100, @ranges[i].value_after(@lots[i]))
  if value == 0 or value > most_of(total, limit) { return 0 }

  value.mul_div(1_000_000, limit.units, :ceiling) else panic("it's at most the total")
}
