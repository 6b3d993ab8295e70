// Finds the older holdings that a newer one moves with, which it's taken to follow before it
// starts.
//
// Its returns are fitted by least squares to the founders' market and to a few peers. A fit to
// every older holding would need more returns than there are holdings. The peers are chosen in two
// rounds. The first takes those that are closest to it. The second takes those that move most with
// what's still unexplained, so many copies of one holding can't crowd out another.
import math
import parallel
import ./cholesky
import ./history { Period }
import ./market { Newer, Peer }
import ./matrix { Matrix }
import ./products { Panel, max_periods, periods_per_step }
import ./series { Basis }
import ./symmetric { Tile, Vector, lanes }

// Peers are chosen on the last `periods`, by the first search that a holding has the returns for.
// The short one only has to find close links, and more peers would mostly be luck.
table Search | periods: Size | most_per_round: F64 {
  long       | 250           | 10.0
  short      | 100           | 4.0
}

pub const min_returns = Search.short.periods

type Round = closest | unexplained

// A peer that stands out by fewer standard errors than this may have been chosen by luck.
const lucky_errors = 3.0

// This is added to each peer's variance of 1, so that peers may copy each other.
const ridge = 0.01

// Moves whose squares are nearly all their mean's are the rounding of a constant return.
const min_variation = 1e-10

// A score below this is rounding.
const min_score = 1e-12

// Each slot after the first loses this much more of its score, so that a tie goes to the older.
const age_margin = 1e-13

// This many holdings choose together, so that the older ones are read only once for them all.
const batch_size = 3 * lanes

// Where the founders' moves cancel to less than this each, their market is mostly rounding.
const min_market_per_founder = 1e-3

// The moves that were seen, by slot. The founders have only as many of their last as are needed.
type Seen { founders: List<List<F64>>, newer: [Newer], market: List<F64> }

// `luck` is what the peers that may have been chosen by luck add to the squared correlations.
data Choice { slots: List<Size> = [], luck: F64 = 0.0 }

// Takes the holdings that come next after the founders, as they were seen, and the sum of the
// founders' moves. Returns the same holdings, following their peers, and how much the errors of
// the fits add to the squared correlations of every ordered pair.
pub fn fit(
  newer: [Newer],
  periods: [Period],
  basis: Basis,
  founders_sum: [F64],
) -> (List<Newer>, F64) {
  require newer.all(one => one.own.size >= min_returns)

  longest = newer.first() else return ([], 0.0)
  count = basis.founders.size
  length = math.dot(founders_sum, founders_sum).sqrt()
  per_sum = if length < min_market_per_founder * F64(count) { 0.0 } else { 1.0 / length }

  var needed: List<Size> = List.filled(count, min(longest.own.size, Search.long.periods))
  var seen = Seen {
    founders: last_moves(periods, basis, needed),
    newer,
    market: founders_sum[basis.start..].map(sum => sum * per_sum),
  }

  var chosen = List<Choice>()
  for search in Search.all {
    end = newer.partition_point(one => one.own.size >= search.periods)
    chosen.append(seen.choose(search, count + chosen.size, count + end))
  }

  needed.fill(0)
  for at, choice in chosen {
    for slot in choice.slots.filter(slot => slot < count) {
      needed[slot] = max(needed[slot], newer[at].own.size)
    }
  }

  seen.founders = last_moves(periods, basis, needed)
  fitted = parallel.filled_by(newer.size, at => {
    (one, slots) = (newer[at], chosen[at].slots)
    (weights, own) = seen.regress(count + at, slots, one.own.size)
    peers = List.filled_by(slots.size, k => Peer { slot: slots[k], weight: weights[k] })
    pull = weights[slots.size] * per_sum
    Newer { start: one.start, since: one.since, own, members: count, pull, peers }
  })

  // An error in the market's weight reaches every founder, as far as that follows the market.
  errors = math.sum_of(fitted, one => {
    math.dot(one.own, one.own) * (1.0 / F64(one.own.size) - 1.0 / F64(seen.market.size))
  })

  luck = math.sum_of(chosen, choice => choice.luck)
  (fitted, 2.0 * (luck + errors * length * length / F64(count)))
}

// Returns the last few moves of each founder, by slot.
fn last_moves(periods: [Period], basis: Basis, counts: [Size]) -> List<List<F64>> {
  rows = periods.map(period => period.returns.row())
  parallel.filled_by(counts.size, slot => {
    holding = basis.founders[slot]
    (mean, scale) = (basis.means[holding], 1.0 / basis.lengths[holding])
    rows.last_items(counts[slot]).map(row => (row.at(holding) - mean) * scale)
  })
}

inline fn Seen.of_slot(self, slot: Size) -> [F64] {
  if slot < @founders.size { @founders[slot] } else { @newer[slot - @founders.size].own }
}

// Returns the peers of each slot from `first` to `end`.
fn Seen.choose(self, search: Search, first: Size, end: Size) -> List<Choice> {
  if first == end { return [] }

  older = parallel.filled_by(end.ceil_div(2 * lanes), pair => {
    start = 2 * lanes * pair
    stretches_of(List.filled_by(min(end - start, 2 * lanes), k => {
      Window.of(@of_slot(start + k), search.periods)
    }))
  })

  batches = parallel.filled_by((end - first).ceil_div(batch_size), batch => {
    start = first + batch * batch_size
    var chosen = List.filled(min(end - start, batch_size), Choice {})
    for round in Round.all { @add_round(search, round, older, start, edit chosen) }
    chosen
  })

  batches.flat_map(chosen => chosen)
}

// Some periods of an even number of bands, as the kernel takes them.
data Stretch { periods: Size, panels: List<Panel> }

simd fn stretches_of(windows: [Window]) -> List<Stretch> {
  count = windows[0].moves.size
  List.filled_by(count.ceil_div(max_periods), stretch => {
    from = stretch * max_periods
    periods = min(count - from, max_periods)
    var panels = products.empty_panels(windows.size.ceil_div(lanes).round_up(2))
    for k, window in windows {
      edit panel = panels[k / lanes]
      for at, move in window.moves[from..from + periods] {
        panel.period(at)[k % lanes] = (move - window.mean) * window.scale
      }
    }

    products.seal(edit panels, periods)
    Stretch { periods, panels }
  })
}

// Adds to the peers of a batch of slots, from `first` on.
fn Seen.add_round(
  self,
  search: Search,
  round: Round,
  older: [List<Stretch>],
  first: Size,
  edit chosen: [Choice],
) {
  rests = List.filled_by(chosen.size, k => @regress(first + k, chosen[k].slots, search.periods).1)
  own = stretches_of(List.filled_by(chosen.size, k => match round {
    :closest => Window.of(@of_slot(first + k), search.periods)
    :unexplained => Window { moves: rests[k], mean: 0.0, scale: 1.0 }
  }))

  var lists = List.filled_by(chosen.size, k => Shortlist { room: @per_round(search, first + k) })
  for pair, others in older[..(first + chosen.size).ceil_div(2 * lanes)] {
    for start in 0..chosen.size by lanes {
      var scores: [Tile; 2] = [[[0.0; lanes]; lanes]; 2]
      for at, stretch in others {
        steps = stretch.periods.ceil_div(periods_per_step)
        products.add_to_pair(own[at].panels[start / lanes], stretch.panels, steps, edit scores)
      }

      for k in start..min(start + lanes, chosen.size) {
        for side in 0..2 {
          from = (2 * pair + side) * lanes
          lists[k].offer(scores[side][k - start], from, first + k, chosen[k].slots)
        }
      }
    }
  }

  for k, list in lists {
    for peer in list.best {
      chosen[k].slots.push(peer.slot)
      chosen[k].luck += @luck(search, first + k, rests[k], peer.slot)
    }
  }
}

// Returns what a peer adds to the squared correlations, unless it clearly explains some of the
// `rest` of the holding's moves.
fn Seen.luck(self, search: Search, slot: Size, rest: [F64], peer: Size) -> F64 {
  periods = F64(search.periods)
  window = Window.of(@of_slot(peer), search.periods)
  missed = math.dot(rest, window.moves) * window.scale
  if missed.abs() >= lucky_errors * (math.dot(rest, rest) / periods).sqrt() { return 0.0 }

  // The fit on all of a holding's returns dilutes it. And as far as the peer starts late too, the
  // chance in their product is counted already, with that of their own moves.
  count = @count(slot)
  (missed * periods / count).powi(2) * (1.0 - count / @count(peer))
}

// Returns how many returns a slot has in all.
fn Seen.count(self, slot: Size) -> F64 {
  F64(if slot < @founders.size { @market.size } else { @of_slot(slot).size })
}

// Of a correlation that the peers miss, a holding's own moves keep the root of the fraction of the
// history that it has. So the longer that is, the fewer peers it needs.
fn Seen.per_round(self, search: Search, slot: Size) -> Int {
  lost = 1.0 - (@count(slot) / F64(@market.size)).sqrt()
  (search.most_per_round * lost).ceil().to_int() else panic("it's from 1 to the most")
}

data Candidate { slot: Size, score: F64 }

// The best so far, in order. A score has to be above the bar to join them.
type Shortlist { room: Int, best: List<Candidate> = [], bar: F64 = min_score }

// Takes the best of the slots from `first` on, if they're before `end` and aren't peers already.
inline fn Shortlist.offer(edit self, scores: Vector, first: Size, end: Size, peers: [Size]) {
  for lane in 0..lanes {
    (slot, score) = (first + lane, scores[lane].abs() - age_margin * F64(first + lane))
    if score > @bar and slot < end and not peers.has(slot) { @add(slot, score) }
  }
}

fn Shortlist.add(edit self, slot: Size, score: F64) {
  @best.insert(@best.partition_point(one => one.score >= score), Candidate { slot, score })
  @best.truncate(@room)
  if @best.size == @room { @bar = @best[@room - 1].score }
}

// Fits a slot's last `count` moves. Returns the weights of the peers and then of the market, and
// what they leave unexplained. All are scaled to those periods alone, so it's correlations that
// carry over to the earlier ones, however much calmer or wilder they were.
simd fn Seen.regress(self, slot: Size, peers: [Size], count: Size) -> (List<F64>, List<F64>) {
  var windows = peers.map(peer => Window.of(@of_slot(peer), count))
  windows.push(Window.of(@market, count))
  window = Window.of(@of_slot(slot), count)

  correlations = Matrix.filled_by(windows.size, (a, b) => {
    if b <= a { windows[a].correlation(windows[b]) } else { 0.0 }
  })

  factor = cholesky.factor(correlations, List.filled(windows.size, ridge))
    else panic("the ridge keeps it definite")
  weights = factor.solve(windows.map(other => other.correlation(window)))
  var own = List.filled(count, 0.0)
  window.add_to(edit own, 1.0)
  for at, other in windows { other.add_to(edit own, -weights[at]) }
  (weights, own)
}

// A holding's last moves. Less the mean and times the scale, they have a length of 1, or are all
// zeros if they don't vary.
pub data Window { moves: [F64], mean: F64, scale: F64 }

pub inline fn Window.of(all: [F64], count: Size) -> Window {
  moves = all[all.size - count..]
  (mean, squares) = (math.sum(moves) / F64(count), math.dot(moves, moves))
  variation = squares - F64(count) * mean * mean
  varies = variation > min_variation * max(squares, min_variation)
  Window { moves, mean, scale: if varies { 1.0 / variation.sqrt() } else { 0.0 } }
}

pub inline fn Window.correlation(self, other: Window) -> F64 {
  (math.dot(@moves, other.moves) - F64(@moves.size) * @mean * other.mean) * @scale * other.scale
}

inline fn Window.add_to(self, edit sums: [F64], weight: F64) {
  require sums.size == @moves.size

  (mean, factor) = (@mean, weight * @scale)
  for at, move in @moves { sums[at] += factor * (move - mean) }
}
