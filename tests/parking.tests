// Actions that fail or report an impossible time, which gets their vCPUs parked.

import vcpusched { Cap, Fault, Outcome, Parking, TimeSlice, Vcpu }
import ./helpers { broken, busy, compute, credit, one_core, short_periods, steal, used, used_by }

fn fails_from(slice: TimeSlice, start: Duration) -> Outcome fails Fault {
  if slice.start >= start { fail Fault { reason: "bad sector" } }
  compute(slice)
}

test "a vCPU whose action fails is parked, and the others carry on" {
  report = vcpusched.run(short_periods, 3, () => [
    Vcpu { name: "flaky", weight: 1, work: fails_from(_, 12ms) },
    busy(1),
  ])

  expect report.vcpus[0].parking == Parking { period: 1, at: 12ms, cause: :failed("bad sector") }
  expect report.vcpus[1].parking is none
  expect used_by(report, 0) == [5ms, 1ms, 0ms] and used_by(report, 1) == [5ms, 9ms, 10ms]
  expect report.periods[2].map(usage => usage.credit) == [0ms, 10ms]
}

test "the run ends with the period in which the last vCPU is parked" {
  report = vcpusched.run(short_periods, 5, () => [
    Vcpu { name: "a", weight: 1, work: fails_from(_, 12ms) },
  ])
  expect used_by(report, 0) == [10ms, 2ms]
}

test "an action that reports more than its slice can't break its cap" {
  report = vcpusched.run(short_periods, 2, () => [
    Vcpu { name: "greedy", weight: 1, cap: Cap.percent(5), work: _ => Outcome { used: 501us } },
  ])

  expect used_by(report, 0) == [500us]
  expect report.vcpus[0].parking?.cause == :overran(501us)
}

test "an action that reports a negative time is parked, and earns nothing by it" {
  outcome = each(Outcome { used: -1us }, Outcome { used: 1ms, wait: -1us })
  report =
    vcpusched.run(short_periods, 2, () => [Vcpu { name: "a", weight: 1, work: _ => outcome }])
  expect used_by(report, 0) == [0s]
  expect report.vcpus[0].parking?.cause == :negative_time(-1us)
}

test "a negative time outranks an overrun, and the lower of two is reported" {
  report = vcpusched.run(one_core, 2, () => [
    Vcpu { name: "a", weight: 1, work: _ => Outcome { used: 5ms, wait: -7us } },
    Vcpu { name: "b", weight: 1, work: _ => Outcome { used: -5us, wait: -9us } },
    Vcpu { name: "c", weight: 1, work: _ => Outcome { used: 5ms, wait: 2ms } },
    busy(1),
  ])

  reasons = [
    "reported a negative time, -7 us",
    "reported a negative time, -9 us",
    "reported 5,000 us, which is more than its slice",
  ]
  for vcpu, reason in reasons {
    parking = report.vcpus[vcpu].parking else panic("it's parked")
    expect parking.at == 0s and "{parking.cause}" == reason
  }

  expect credit(report) == [[7_500, 7_500, 7_500, 7_500], [0, 0, 0, 30_000]]
  expect used(report) == [[0, 0, 1_000, 29_000], [0, 0, 0, 30_000]]
}

test "a run whose vCPUs all fail at once still reports a whole period" {
  report = vcpusched.run(one_core, 5, () => [broken(), broken()])
  expect report.length() == 30ms
  expect credit(report) == [[15_000, 15_000]] and used(report) == [[0, 0]]
  expect steal(report) == [[0, 0]]
  expect report.core_table().lines()
    == ["core  busy us  idle us  load", "   0        0   30,000  0.0%"]
}
