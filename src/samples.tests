// Made-up markets for the tests.
import random
import time { Date }
import ./correlations { Correlations }
import ./covariance { Covariance }
import ./history { Period }
import ./history_checks
import ./history_csv
import ./matrix { Matrix }
import ./portfolio { Holding, Target }
import ./returns { Returns }
import ./symmetric { Symmetric }

pub fn day(number: Int) -> Date {
  Date.of(2020, 1, 1)?.plus_days(number) else panic("tests stay near 2020")
}

// Reads and checks a returns file, as the command does with its plain reader.
pub fn parse_history(text: Str, names: [Str], allows_gaps: Bool = false) -> List<Period> {
  history_checks.in_order(history_csv.parse_rows(text, names), names, allows_gaps)
}

pub fn periods_of(rows: [List<F64>]) -> List<Period> {
  List.filled_by(rows.size, at => Period {
    date: day(at),
    returns: Returns.of(rows[at].map(cell => some(cell))),
  })
}

// Takes each holding's returns, and keeps them within what a file may hold.
pub fn rows_from_columns(columns: [List<F64>]) -> List<List<F64>> {
  List.filled_by(columns[0].size, at => columns.map(column => column[at].clamp(-1.0, 1e6)))
}

pub fn periods_from_columns(columns: [List<F64>], starts: [Int]) -> List<Period> {
  starting_at(periods_of(rows_from_columns(columns)), starts)
}

// Returns that are related to nothing.
pub fn noise(length: Size, volatility: F64, edit rng: random.Rng) -> List<F64> {
  List.filled_by(length, _ => volatility * rng.normal())
}

// Returns that follow two common factors. Volatilities differ widely, and some holdings hedge
// others.
pub fn market(seed: Int, holdings: Size, length: Size) -> List<Period> {
  var rng = random.new(u64(seed))
  kinds = List.filled_by(holdings, _ => {
    (0.001 + 0.04 * rng.float() * rng.float(), 0.7 + rng.normal(), rng.normal())
  })

  periods_of(List.filled_by(length, _ => {
    (first, second) = (rng.normal(), rng.normal())
    kinds.map(((scale, a, b)) => max(scale * (a * first + b * second + 0.5 * rng.normal()), -1.0))
  }))
}

// Blanks each holding's returns before its start.
pub fn starting_at(periods: [Period], starts: [Int]) -> List<Period> {
  List.filled_by(periods.size, at => {
    var cells = periods[at].returns.list()
    for holding, start in starts {
      if at < start { cells[holding] = none }
    }

    Period { date: periods[at].date, returns: Returns.of(cells) }
  })
}

pub fn set_return(edit period: Period, holding: Size, cell: F64?) {
  var cells = period.returns.list()
  cells[holding] = cell
  period.returns = Returns.of(cells)
}

// A covariance that's given exactly, with the same correlation for every pair.
pub fn uniform(volatilities: [F64], correlation: F64) -> Covariance {
  Covariance {
    volatilities: copy volatilities,
    correlations: correlations_by(volatilities.size, (_, _) => correlation),
  }
}

// Takes the correlation of each pair of different holdings.
pub fn correlations_by(size: Size, cell: fn(Size, Size) -> F64) -> Correlations {
  var sample = Symmetric.zeros(size)
  for a in 0..size {
    for b in 0..a { sample.set(a, b, cell(a, b)) }
  }

  Correlations.new(
    sample,
    List.filled_by(size, i => Size(i)),
    size,
    0.0,
    0.0,
    List.filled(size, 0.0),
  )
}

pub fn dense(covariance: Covariance) -> Matrix {
  Matrix.filled_by(covariance.volatilities.size, (a, b) => covariance.correlations.at(a, b))
}

// A holding that trades in single units worth 1 each.
pub fn free(quantity: Int, target: F64) -> Holding {
  Holding { name: "X", quantity, price: 1, lot: 1, target, is_locked: false }
}

pub fn locked(quantity: Int, target: Target?) -> Holding {
  Holding { ..free(quantity, 0.0), target, is_locked: true }
}
