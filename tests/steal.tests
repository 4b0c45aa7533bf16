// Which of a vCPU's time counts as steal.

import vcpusched { Cap, Fault, Host, Outcome, TimeSlice, Vcpu }
import ./helpers { broken, busy, one_core, one_fair_core, short_periods, steal, steal_of, used }

// A vCPU gets its first slice after 1 ms, and gives this answer, or fails if it's none.
fn steal_before(answer: Outcome?) -> Duration {
  report = vcpusched.run(one_core, 1, () => [
    busy(1),
    Vcpu { name: "second", weight: 1, work: _ => answer else fail Fault { reason: "crashed" } },
  ])

  report.total(1).steal
}

test "the wait for a slice is steal, unless the answer is idle" {
  expect steal_before(Outcome { used: 0s }) == 0s
  expect steal_before(Outcome { used: 0s, wait: 1h }) == 1ms
  expect steal_before(Outcome { used: 1us, wait: 1h }) == 1ms
}

test "the wait for a slice that parks the vCPU is steal, and the time after it isn't" {
  expect steal_before(none) == 1ms
  expect steal_before(Outcome { used: 5ms }) == 1ms
  expect steal_before(Outcome { used: 0s, wait: -1us }) == 1ms
}

test "steal starts when a wait ends, and stops when a guest is parked" {
  report = vcpusched.run(one_fair_core, 2, () => [
    busy(1),
    Vcpu {
      name: "reader",
      weight: 1,
      work: slice => Outcome { used: slice.length, wait: 40_500us },
    },
    broken(),
  ])

  expect used(report) == [[29_000, 1_000, 0], [29_000, 1_000, 0]]
  expect steal(report) == [[1_000, 1_000, 2_000], [1_000, 500, 0]]
}

test "time at a cap isn't steal" {
  report = vcpusched.run(short_periods, 2, () => [
    busy(1),
    busy(1, Cap.percent(20)),
    busy(1, Cap.percent(0)),
  ])

  expect steal_of(report, 1) == [2ms, 2ms] and steal_of(report, 2) == [0s, 0s]
}

// It's first asked at 5 ms, is ready again at 7 ms, and has nothing to do when it's asked at 15 ms.
fn reads_once(slice: TimeSlice) -> Outcome {
  if slice.period == 0 { Outcome { used: 0s, wait: 2ms } } else { Outcome { used: 0s } }
}

test "steal up to a period's end counts, even if the next slice is idle" {
  report = vcpusched.run(Host { cores: 1, period: 10ms, slice: 5ms }, 2, () => [
    busy(1),
    Vcpu { name: "reader", weight: 1, work: reads_once },
  ])

  expect steal_of(report, 1) == [8ms, 0s]
}
