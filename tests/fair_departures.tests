// The cases that EXAMPLES.md gives under "Where fair departs from the weights", in its order.
// Times are in microseconds.

import vcpusched { Cap, Host, Outcome, Policy, Vcpu, Weight }
import ./helpers { all_busy, busy, total_used, two_fair_cores, wakes_late }

test "what a guest can't use of two cores is shared by weight" {
  report = vcpusched.run(two_fair_cores, 100, () => [busy(10), busy(3), busy(1)])
  expect total_used(report) == [3_000_000, 2_250_000, 750_000]
}

test "a heavy guest gets a whole core, even if a slice is a whole period" {
  heavy: Weight = each(4, 1_000)
  report =
    vcpusched.run(Host { ..two_fair_cores, slice: 30ms }, 1_000, () => all_busy([1, 1, 1, heavy]))
  expect total_used(report) == [10_020_000, 10_020_000, 9_990_000, 29_970_000]
  expect report.periods.map(usage => usage[3].used) == [0ms] + List.filled(999, 30ms)
}

test "a heavy guest gets a whole core beside many light ones" {
  report =
    vcpusched.run(two_fair_cores, 100, () => all_busy(List.filled(60, Weight(1)) + [Weight(60)]))
  used = total_used(report)
  expect used[60] == 2_970_000
  expect used[..60].all(time => time == 50_000 or time == 51_000)
}

fn used_beside_light_guests(policy: Policy, cap: Cap?, wait: Duration) -> Duration {
  report = vcpusched.run(Host { cores: 2, policy }, 100, () => {
    all_busy(List.filled(60, Weight(1))) + [
      Vcpu { name: "heavy", weight: 60, cap, work: slice => Outcome { used: slice.length, wait } },
    ]
  })

  report.total(60).used
}

test "a heavy guest that waits in every period gets less than under credit" {
  expect used_beside_light_guests(:fair, none, 1ms) == 539ms
  expect used_beside_light_guests(:credit, none, 1ms) == 1_500ms
}

test "a heavy guest that reaches its cap gets less than under credit" {
  expect used_beside_light_guests(:fair, Cap.percent(90), 0s) == 2_376ms
  expect used_beside_light_guests(:credit, Cap.percent(90), 0s) == 2_700ms
}

test "guests with a core each get the same, whatever their weights" {
  expect total_used(vcpusched.run(two_fair_cores, 100, () => [busy(1), busy(3)]))
    == [3_000_000, 3_000_000]
}

test "time on a core that nobody else wants is only partly paid back" {
  report = vcpusched.run(two_fair_cores, 100, () => [
    busy(1),
    busy(3),
    busy(12, Cap.percent(50)),
    busy(12, Cap.percent(50)),
  ])
  expect total_used(report) == [1_103_000, 1_897_000, 1_500_000, 1_500_000]
}

// Two guests have a core each until two more wake in period 10, and this is what they use in it.
// The second waits for `wait` after its first slice of period 9.
fn used_once_others_wake(wait: Duration) -> List<Int> {
  report = vcpusched.run(two_fair_cores, 11, () => [
    busy(1),
    Vcpu {
      name: "heavy",
      weight: 2,
      work: slice => Outcome {
        used: slice.length,
        wait: if slice.start == 270ms { wait } else { 0s },
      },
    },
    wakes_late(2),
    wakes_late(2),
  ])

  report.periods[10].map(usage => usage.used.micros())
}

test "a heavy guest that ran beside a light one has a limited head start when others wake" {
  expect used_once_others_wake(0s) == [8_000, 20_000, 16_000, 16_000]
}

test "a guest loses its head start by waiting" {
  expect used_once_others_wake(1ms) == [8_000, 18_000, 17_000, 17_000]
}
