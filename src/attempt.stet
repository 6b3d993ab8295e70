// A list in whole lots that a search has come to.
import ./aim { Aim }
import ./fitting
import ./risk { Targets }
import ./room { Setting }

// Lots for every holding, the value that they trade, and the distance that they'd leave.
pub data Attempt { lots: List<Int>, traded: F64, distance: F64 }

// Returns none if no lots keep the limits.
pub fn Attempt.toward(aim: Aim, setting: Setting) -> Attempt? {
  Setting { held, covariance, .. } = setting
  lots = try fitting.fit(aim, setting)
  (before, after) = (held.values(), held.values_after(lots))
  Attempt {
    traded: List.filled_by(lots.size, i => (after[i] - before[i]).abs()).sum(),
    distance: Targets.of(held.holdings, covariance).distance(risk.measure(covariance, after)),
    lots,
  }
}
