// Works out what a run prints, from the files and the options as they were read.
import time { Date }
import ./backtest { Results }
import ./choosing
import ./covariance { Covariance }
import ./gaps { Filled }
import ./limits { Limits }
import ./portfolio { Portfolio }
import ./proposal { Proposal }
import ./trades { Terms }

pub data Inputs { held: Portfolio, limits: Limits, terms: Terms, filled: Filled, test_start: Date }

// `tested` is none if the history is too short to test on.
pub data Analysis { estimate: Covariance, proposed: Proposal, tested: Results? }

// The test comes first, so that the estimate can be built on the test's.
pub fn Inputs.analyze(self) -> Analysis {
  claim result.proposed.is_for(@held, result.estimate)

  var tested: Results? = none, from_test: Covariance? = none
  if take backtest.run(@held, @filled, @test_start, @terms, @limits) is some(found) {
    (tested, from_test) = (take found.results, take found.decision.covariance)
  }

  estimate = @estimate(from_test)
  Analysis { proposed: @choose(estimate), estimate, tested }
}

// The estimate always extends one on the periods before the test, if there can be a test. So it's
// the same to the last bit whether or not the test is run. Passing in the test's own estimate only
// saves time and memory.
pub fn Inputs.estimate(self, take from_test: Covariance? = none) -> Covariance {
  periods = @filled.periods

  // The test fills gaps with other averages, so with any, its estimate isn't of these periods.
  reusable = if @filled.has_gaps() { none } else { from_test }
  match reusable else backtest.earlier_estimate(periods, @test_start) {
    some(earlier) => earlier.extend(periods)
    none => covariance.estimate(periods)
  }
}

pub fn Inputs.choose(self, estimate: Covariance) -> Proposal {
  choosing.choose(@held, estimate, @terms, @limits)
}
