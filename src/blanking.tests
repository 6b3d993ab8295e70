// Blanking the start of some histories mustn't hide how the holdings move together. Each test
// compares the estimate with the one on the whole history, by the limits in README.md.
//
// Any sample can be unlucky, so the seeds are fixed, and the markets and the starts are drawn.
import random
import ./covariance { Covariance }
import ./samples { noise, periods_from_columns }

// The volatility of each source of risk, before its loading.
const unit = 0.005

// Holding i is in the sector `i % sectors`. The loadings are for a risk of its own of 1.
data Shape { size: Size, length: Size, sectors: Size, market: F64, sector: F64, variety: F64 = 0.3 }

// Returns each holding's returns.
fn Shape.draw(self, edit rng: random.Rng) -> List<List<F64>> {
  market = noise(@length, unit, edit rng)
  sectors = List.filled_by(@sectors, _ => noise(@length, unit, edit rng))
  List.filled_by(@size, i => {
    (a, b) = (1.0 + @variety * rng.normal(), 1.0 + @variety * rng.normal())
    common = mix(a * @market, market, b * @sector, sectors[i % @sectors])
    mix(1.0, common, 1.0, noise(@length, unit, edit rng))
  })
}

fn mix(a: F64, one: [F64], b: F64, other: [F64]) -> List<F64> {
  List.filled_by(one.size, at => a * one[at] + b * other[at])
}

// The holdings that start late may be anywhere, or fill a sector, or be all but the last.
type Late = some_together | some_apart | sector_together | sector_apart | most_together | most_apart

fn Late.starts(self, shape: Shape, least: Size, edit rng: random.Rng) -> List<Int> {
  List.filled_by(shape.size, i => {
    is_late = match self {
      :some_together | :some_apart => rng.below(4) == 0
      :sector_together | :sector_apart => i % shape.sectors == 0
      :most_together | :most_apart => true
    }

    is_apart = self is :some_apart | :sector_apart | :most_apart
    extra = if is_apart { rng.below(1 + rng.below(shape.length - least)) } else { 0 }
    if is_late and i < shape.size - 1 { shape.length - least - extra } else { 0 }
  })
}

// Returns how many close links there were.
fn expect_links_kept(whole: Covariance, cut: Covariance) -> Int {
  var links = 0
  for a in 0..whole.volatilities.size {
    for b in 0..a {
      was = whole.correlations.at(a, b)
      if was.abs() < 0.9 { continue }

      expect (cut.correlations.at(a, b) - was).abs() <= 0.1
      links += 1
    }
  }

  links
}

fn links_kept(columns: [List<F64>], starts: [Int]) -> Int {
  whole = covariance.estimate(periods_from_columns(columns, []))
  expect_links_kept(whole, covariance.estimate(periods_from_columns(columns, starts)))
}

// Makes every third holding a copy or a mirror image of the one before, more or less exactly.
fn add_twins(edit columns: [List<F64>], edit rng: random.Rng) {
  for i in 1..columns.size by 3 {
    sign = if rng.below(3) == 0 { -1.0 } else { 1.0 }
    columns[i] =
      mix(sign, columns[i - 1], 0.6 * rng.float(), noise(columns[i].size, unit, edit rng))
  }
}

test "100 returns keep a link to a twin or a mirror image" {
  var rng = random.new(each(0..4))
  shape = Shape { size: each(6, 40), length: 1000, sectors: 4, market: 0.8, sector: 0.9 }
  var columns = shape.draw(edit rng)
  add_twins(edit columns, edit rng)
  late = each(Late.some_together, :some_apart, :sector_together, :sector_apart)
  expect links_kept(columns, late.starts(shape, 100, edit rng)) > 0
}

test "100 returns keep the links within a tight sector" {
  var rng = random.new(each(0..2))
  shape = Shape { size: 60, length: 1000, sectors: 3, market: 1.0, sector: 3.3, variety: 0.05 }
  late = each(Late.some_together, :some_apart, :sector_together, :sector_apart)
  expect links_kept(shape.draw(edit rng), late.starts(shape, 100, edit rng)) > 300
}

test "100 returns keep a fund's links to both its parts, though one has many copies" {
  var rng = random.new(each(0..4))
  shape = Shape { size: 60, length: 2000, sectors: 2, market: 0.0, sector: 0.0 }
  var columns = shape.draw(edit rng)
  columns[1] = mix(0.72, columns[0], 0.69, columns[1])
  columns[2] = mix(1.1, columns[0], 1.0, columns[1])
  for i in 3..25 { columns[i] = mix(1.0, columns[0], 0.02, columns[i]) }
  expect links_kept(columns, [0, 0, 1900]) == 23 * 22 / 2 + 24
}

test "100 returns keep the links among funds that all blend the same few things" {
  set_time_limit(120s)
  var rng = random.new(each(0..2))
  shape = Shape {
    size: 300,
    length: 2520,
    sectors: each(3, 6),
    market: 10.0,
    sector: 10.0,
    variety: 1.0,
  }

  columns = shape.draw(edit rng).map(column => column.map(cell => cell / 10.0))
  expect links_kept(columns, Late.some_together.starts(shape, 100, edit rng)) > 300
}

test "100 returns keep links when recent times are calmer or wilder, for some holdings or for all" {
  var rng = random.new(each(0..2))
  shape = Shape { size: 24, length: 1000, sectors: 4, market: 0.8, sector: 0.9 }
  var columns = shape.draw(edit rng)
  add_twins(edit columns, edit rng)
  factor = each(0.3, 3.0)
  for edit column in columns[..each(6, 24)] {
    for edit cell in column[900..] { cell *= factor }
  }

  expect links_kept(columns, List.filled_by(24, i => if i % 3 == 1 { 900 } else { 0 })) > 0
}

test "the test's estimate keeps a late holding's links, and so does one that's built on it" {
  var rng = random.new(each(0..2))
  shape = Shape { size: 24, length: 1000, sectors: 4, market: 0.8, sector: 0.9 }
  var columns = shape.draw(edit rng)
  add_twins(edit columns, edit rng)
  whole = periods_from_columns(columns, [])
  cut = periods_from_columns(columns, List.filled_by(24, i => if i % 3 == 1 { 650 } else { 0 }))
  earlier = covariance.estimate(cut[..750])
  expect expect_links_kept(covariance.estimate(whole[..750]), earlier) > 0
  expect expect_links_kept(covariance.estimate(whole), earlier.extend(cut)) > 0
}

// Checks the late holdings' correlations within their sector and outside it, over several markets.
fn expect_sectors_kept(shape: Shape, late: Late, markets: Int) {
  var rng = random.new(1)
  var inside = List<F64>(), outside = List<F64>()
  for _ in 0..markets {
    columns = shape.draw(edit rng)
    starts = late.starts(shape, 250, edit rng)
    whole = covariance.estimate(periods_from_columns(columns, [])).correlations
    cut = covariance.estimate(periods_from_columns(columns, starts)).correlations
    for a in 0..shape.size {
      for b in 0..shape.size {
        if starts[a] == 0 or a == b { continue }

        edit changes = if a % shape.sectors == b % shape.sectors { inside } else { outside }
        changes.push(cut.at(a, b) - whole.at(a, b))
      }
    }
  }

  expect (inside.sum() / F64(inside.size)).abs() <= 0.05
  expect (outside.sum() / F64(outside.size)).abs() <= 0.05
}

test "250 returns keep a holding in its sector, and out of the others" {
  (sectors, market, sector) = each((2, 0.3, 0.6), (6, 0.6, 1.2), (20, 0.8, 0.7))
  expect_sectors_kept(Shape { size: 60, length: 1500, sectors, market, sector }, each(Late.all), 3)
}

test "a twin stays a twin when most of the other holdings are new too" {
  var rng = random.new(1)
  shape = Shape { size: 40, length: 2520, sectors: 4, market: 0.5, sector: 0.5, variety: 0.0 }
  var columns = shape.draw(edit rng)
  columns[1] = columns[0]
  expect links_kept(columns, [0] + [2420; 39]) == 1
}

test "a twin stays a twin where little else stands out, however short the other histories are" {
  var rng = random.new(each(0..2))
  (size, sector) = each((12, 0.0), (40, 0.5), (90, 0.7))
  shape = Shape { size, length: 2000, sectors: 4, market: 0.5, sector, variety: 0.05 }
  var columns = shape.draw(edit rng)
  columns[1] = mix(each(1.0, -1.0), columns[size - 1], 0.1, columns[1])
  var starts = each(Late.most_together, :most_apart).starts(shape, each(3, 30, 100), edit rng)
  starts[1] = 1900
  expect links_kept(columns, starts) == 1
}

// Here much of the spread of the correlations is chance, so they're shrunk a long way.
test "250 returns keep small sectors as they were, neither weaker nor stronger" {
  (sectors, market) = each((50, 0.5), (25, 0.0))
  shape = Shape { size: 100, length: 1500, sectors, market, sector: 0.7, variety: 0.0 }
  expect_sectors_kept(shape, each(Late.some_together, :most_together, :most_apart), 2)
}

// One pair stands out among many holdings, so without it they'd be shrunk nearly all the way.
fn with_one_pair(link: F64, market: F64, edit rng: random.Rng) -> List<List<F64>> {
  shape = Shape { size: 90, length: 1000, sectors: 1, market, sector: 0.0, variety: 0.0 }
  var columns = shape.draw(edit rng)
  own = noise(1000, unit, edit rng)
  columns[1] = mix(link, columns[0], ((1.0 - link * link) * (1.0 + market * market)).sqrt(), own)
  columns
}

test "100 returns keep a close link that's spared from heavy shrinkage" {
  var rng = random.new(each(0..3))
  columns = with_one_pair(each(1.0, 0.96, -0.99), each(0.0, 0.6), edit rng)
  expect links_kept(columns, [each(0, 500, 900), 900]) == 1
}

test "250 returns keep a link that's only partly spared, on average" {
  set_time_limit(120s)
  var rng = random.new(1)
  (link, markets) = (each(0.7, 0.75, 0.8, 0.85), 40)
  var change = 0.0
  for _ in 0..markets {
    columns = with_one_pair(link, 0.5, edit rng)
    change += covariance.estimate(periods_from_columns(columns, [0, 750])).correlations.at(0, 1)
    change -= covariance.estimate(periods_from_columns(columns, [])).correlations.at(0, 1)
  }

  expect (change / F64(markets)).abs() <= 0.05
}
