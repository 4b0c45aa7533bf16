// Heavy guests under fair on several cores. Times are in microseconds.

import random
import vcpusched { Cap, Host, Outcome, Policy, Vcpu, Weight }
import ./helpers { all_busy, busy, total_used, two_fair_cores, wakes_late }

test "a heavy guest gets a whole core, even if a slice is a whole period" {
  heavy: Weight = each(4, 1_000)
  report =
    vcpusched.run(Host { ..two_fair_cores, slice: 30ms }, 1_000, () => all_busy([1, 1, 1, heavy]))
  expect total_used(report) == [10_020_000, 10_020_000, 9_990_000, 29_970_000]
  expect report.periods.map(usage => usage[3].used) == [0ms] + List.filled(999, 30ms)
}

test "with long slices, each guest gets the share of its weight" {
  report =
    vcpusched.run(Host { ..two_fair_cores, slice: 10ms }, 1_000, () => all_busy([1, 1, 2, 4]))
  expect total_used(report) == [7_510_000, 7_500_000, 15_000_000, 29_990_000]
}

test "a heavy guest gets a whole core beside many light ones" {
  report =
    vcpusched.run(two_fair_cores, 100, () => all_busy(List.filled(60, Weight(1)) + [Weight(60)]))
  used = total_used(report)
  expect used[60] == 2_970_000
  expect used[..60].all(time => time == 50_000 or time == 51_000)
}

// Two guests have a core each until two more wake in period 10, and this is what they use in it.
// The second waits for `wait` after its first slice of period 9.
fn used_once_others_wake(wait: Duration) -> List<Int> {
  report = vcpusched.run(two_fair_cores, 11, () => [
    busy(1),
    Vcpu {
      name: "heavy",
      weight: 2,
      work: slice => Outcome {
        used: slice.length,
        wait: if slice.start == 270ms { wait } else { 0s },
      },
    },
    wakes_late(2),
    wakes_late(2),
  ])

  report.periods[10].map(usage => usage.used.micros())
}

test "a heavy guest that ran beside a light one has a limited head start when others wake" {
  expect used_once_others_wake(0s) == [8_000, 20_000, 16_000, 16_000]
}

test "a guest loses its head start by waiting" {
  expect used_once_others_wake(1ms) == [8_000, 18_000, 17_000, 17_000]
}

test "nothing overflows at the largest weight, with more slices of head start than an Int holds" {
  host = Host { ..two_fair_cores, period: (1 << 58) * 1us, slice: (1 << 56) * 1us }
  report = vcpusched.run(host, 2, () => {
    all_busy([1, Int.max_value()]) + List.filled_by(200, _ => busy(1, Cap.percent(0)))
  })

  expect total_used(report) == [1 << 59, 1 << 59] + List.filled(200, 0)
}

// The time that each busy guest is due in `length`. Any whose share by weight is a core or more is
// due one core, and the others share the rest by weight.
fn due_times(weights: [Weight], cores: Int, length: Int) -> List<Int> {
  var sharers = weights.sorted(), spare = cores
  while sharers.last() is some(heaviest) and heaviest * spare >= sharers.sum() {
    _ = sharers.pop()
    spare -= 1
  }

  weights.map(weight => if sharers.has(weight) {
    length * spare * weight / sharers.sum()
  } else {
    length
  })
}

// This knows nothing of levels, marks or debts, so it doesn't share a mistake with their rules.
test "over a long run, each busy guest gets the time that its weight is due" (seed: u32) {
  var rng = random.new(Int(seed)), weights = List<Weight>()
  cores = 1 + rng.below(4)
  slice = [1ms, 10ms, 30ms, (1_000 + rng.below(40_000)) * 1us][rng.below(4)]
  for _ in 0..1 + rng.below(12) { weights.push(1 + rng.below([2, 10, 1_000][rng.below(3)])) }

  periods = 100
  report = vcpusched.run(Host { cores, slice, policy: :fair }, periods, () => all_busy(weights))

  // Each guest may be a slice out of turn, and lose a microsecond to rounding in each period.
  margin = weights.size * (min(slice, report.period).micros() + periods)
  due = due_times(weights, cores, report.length().micros())
  for vcpu, used in total_used(report) { expect (used - due[vcpu]).abs() <= margin }
}

// The rest are cases that README.md gives under "Where fair departs from the weights".
fn used_beside_light_guests(policy: Policy, cap: Cap?, wait: Duration) -> Duration {
  report = vcpusched.run(Host { cores: 2, policy }, 100, () => {
    all_busy(List.filled(60, Weight(1))) + [
      Vcpu { name: "heavy", weight: 60, cap, work: slice => Outcome { used: slice.length, wait } },
    ]
  })

  report.total(60).used
}

test "a heavy guest that waits in every period gets less than under credit" {
  expect used_beside_light_guests(:fair, none, 1ms) == 539ms
  expect used_beside_light_guests(:credit, none, 1ms) == 1_500ms
}

test "a heavy guest that reaches its cap gets less than under credit" {
  expect used_beside_light_guests(:fair, Cap.percent(90), 0s) == 2_376ms
  expect used_beside_light_guests(:credit, Cap.percent(90), 0s) == 2_700ms
}
