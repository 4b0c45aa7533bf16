// Actions that fail or report an impossible time, which gets their vCPUs parked.

import vcpusched { Cap, Fault, Outcome, Parking, TimeSlice, Vcpu }
import ./helpers { busy, compute, short_periods, used_by }

fn fails_from(slice: TimeSlice, start: Duration) -> Outcome fails Fault {
  if slice.start >= start { fail Fault { reason: "bad sector" } }
  compute(slice)
}

test "a vCPU whose action fails is parked, and the others carry on" {
  report = vcpusched.run(short_periods, 3, () => [
    Vcpu { name: "flaky", weight: 1, work: fails_from(_, 12ms) },
    busy(1),
  ])

  expect report.vcpus[0].parking == Parking { period: 1, at: 12ms, cause: :failed("bad sector") }
  expect report.vcpus[1].parking is none
  expect used_by(report, 0) == [5ms, 1ms, 0ms] and used_by(report, 1) == [5ms, 9ms, 10ms]
  expect report.periods[2].map(usage => usage.credit) == [0ms, 10ms]
}

test "the run ends with the period in which the last vCPU is parked" {
  report = vcpusched.run(short_periods, 5, () => [
    Vcpu { name: "a", weight: 1, work: fails_from(_, 12ms) },
  ])
  expect used_by(report, 0) == [10ms, 2ms]
}

test "an action that reports more than its slice can't break its cap" {
  report = vcpusched.run(short_periods, 2, () => [
    Vcpu { name: "greedy", weight: 1, cap: Cap.percent(5), work: _ => Outcome { used: 501us } },
  ])

  expect used_by(report, 0) == [500us]
  expect report.vcpus[0].parking?.cause == :overran(501us)
}

test "an action that reports a negative time is parked, and earns nothing by it" {
  outcome = each(Outcome { used: -1us }, Outcome { used: 1ms, wait: -1us })
  report =
    vcpusched.run(short_periods, 2, () => [Vcpu { name: "a", weight: 1, work: _ => outcome }])
  expect used_by(report, 0) == [0s]
  expect report.vcpus[0].parking?.cause == :negative_time(-1us)
}
