// Made-up markets for the tests.
import random
import time { Date }
import ./history { Period }

pub fn day(number: Int) -> Date {
  Date.of(2020, 1, 1)?.plus_days(number) else panic("tests stay near 2020")
}

pub fn periods_of(rows: [List<F64>]) -> List<Period> {
  List.filled_by(rows.size, at => Period { date: day(at), returns: rows[at] })
}

// Returns that follow two common factors. Volatilities differ widely, and some holdings hedge
// others.
pub fn market(seed: Int, holdings: Size, length: Size) -> List<Period> {
  var rng = random.new(u64(seed))
  kinds = List.filled_by(holdings, _ => {
    (0.001 + 0.04 * rng.float() * rng.float(), 0.7 + rng.normal(), rng.normal())
  })

  periods_of(List.filled_by(length, _ => {
    (first, second) = (rng.normal(), rng.normal())
    kinds.map(((scale, a, b)) => max(scale * (a * first + b * second + 0.5 * rng.normal()), -1.0))
  }))
}
