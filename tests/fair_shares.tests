// Compares what busy guests get under fair with their exact shares by weight, in microseconds.

import random
import vcpusched { Host, Weight }
import ./helpers { all_busy, total_used }

// The time that each busy guest is due in `length`. Any whose share by weight is a core or more is
// due one core, and the others share the rest by weight.
fn due_times(weights: [Weight], cores: Int, length: Int) -> List<Int> {
  var sharers = weights.sorted(), spare = cores
  while sharers.last() is some(heaviest) and heaviest * spare >= sharers.sum() {
    _ = sharers.pop()
    spare -= 1
  }

  weights.map(weight => if sharers.has(weight) {
    length * spare * weight / sharers.sum()
  } else {
    length
  })
}

// This knows nothing of levels, marks or debts, so it doesn't share a mistake with their rules.
test "over a long run, each busy guest gets the time that its weight is due" (seed: u32) {
  var rng = random.new(Int(seed)), weights = List<Weight>()
  cores = 1 + rng.below(4)
  slice = [1ms, 10ms, 30ms, (1_000 + rng.below(40_000)) * 1us][rng.below(4)]
  for _ in 0..1 + rng.below(12) { weights.push(1 + rng.below([2, 10, 1_000][rng.below(3)])) }

  periods = 100
  report = vcpusched.run(Host { cores, slice, policy: :fair }, periods, () => all_busy(weights))

  // Each guest may be a slice out of turn, and lose a microsecond to rounding in each period.
  margin = weights.size * (min(slice, report.period).micros() + periods)
  due = due_times(weights, cores, report.length().micros())
  for vcpu, used in total_used(report) { expect (used - due[vcpu]).abs() <= margin }
}
