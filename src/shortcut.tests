import random
import ./covariance
import ./samples

test "the shortcut gives the matrix's product, wherever the other histories start" {
  (size, late_in) = each((170, 1000), (203, 9), (500, 2))
  var rng = random.new(1)
  starts = List.filled_by(size, _ => if rng.below(late_in) == 0 { 1 + rng.below(12) } else { 1 })
  periods = samples.starting_at(samples.market(1, size, 11), starts)
  found = covariance.estimate(periods[..8]).extend(periods)
  shortcut = Shortcut.of(periods, found.basis)
  expect shortcut.bands > 0

  sample = (take found.correlations).into_sample()
  vector = List.filled_by(sample.size, _ => rng.normal())
  expected = sample.times(vector)
  for slot, item in shortcut.times(sample, vector) { expect item.is_near(expected[slot], 1e-11) }
}
