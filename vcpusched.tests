import tasks
import ./tests/helpers { all_busy, busy, compute }

const short_periods = Host { cores: 1, period: 10ms }

fn fails_from(slice: TimeSlice, start: Duration) -> Outcome fails Fault {
  if slice.start >= start { fail Fault { reason: "bad sector" } }
  compute(slice)
}

fn used_by(report: Report, vcpu: Size) -> List<Duration> {
  report.periods.map(usage => usage[vcpu].used)
}

test "busy vCPUs share the cores by weight, up to their caps" {
  report = run(Host { cores: 2 }, 10, () => [
    Vcpu { name: "web", weight: 2, work: compute },
    Vcpu { name: "db", weight: 2, work: compute },
    Vcpu { name: "batch", weight: 2, cap: Cap.percent(20), work: compute },
  ])

  expect report.vcpus.map(vcpu => vcpu.name) == ["web", "db", "batch"]
  expect used_by(report, 2) == List.filled(10, 6ms)
  expect report.total(0) == Usage { credit: 200ms, used: 270ms, steal: 30ms }
  expect report.total(1) == Usage { credit: 200ms, used: 270ms, steal: 30ms }
  expect report.cores == [300ms, 300ms]
}

// The credit and use of busy vCPUs with these weights, in the last of 10 periods.
fn last_usage(host: Host, weights: [Weight]) -> List<Usage> {
  report = run(host, 10, () => all_busy(weights))
  report.periods[9]
}

// The next three are the cases that README.md gives under "Where credit departs from the weights".
test "with long slices, equal vCPUs get the same unequal shares in every period" {
  expect last_usage(Host { cores: 2, slice: 30ms }, [1, 1, 1]).map(usage => usage.used)
    == [30ms, 20ms, 10ms]
  expect last_usage(Host { cores: 2 }, [1, 1, 1]).map(usage => usage.used) == [20ms, 20ms, 20ms]
}

test "a vCPU with less than a slice of credit waits until the period is nearly over" {
  weights = List.filled(16, Weight(256)) + [Weight(8)]
  expect last_usage(Host { cores: 16 }, weights)[16]
    == Usage { credit: 935us, used: 59us, steal: 29_941us }
  expect last_usage(Host { cores: 16, slice: 100us }, weights)[16].used == 900us
}

test "time that a vCPU can't use is shared equally, and not by weight" {
  expect last_usage(Host { cores: 2 }, [1_000, 100, 1]) == [
    Usage { credit: 54_496us, used: 30ms, steal: 0s },
    Usage { credit: 5_450us, used: 17_946us, steal: 12_054us },
    Usage { credit: 54us, used: 12_054us, steal: 17_946us },
  ]
}

test "a vCPU whose action fails is parked, and the others carry on" {
  report = run(short_periods, 3, () => [
    Vcpu { name: "flaky", weight: 1, work: fails_from(_, 12ms) },
    busy(1),
  ])

  expect report.vcpus[0].parking == Parking { period: 1, at: 12ms, cause: :failed("bad sector") }
  expect report.vcpus[1].parking is none
  expect used_by(report, 0) == [5ms, 1ms, 0ms] and used_by(report, 1) == [5ms, 9ms, 10ms]
  expect report.periods[2].map(usage => usage.credit) == [0ms, 10ms]
}

test "the run ends with the period in which the last vCPU is parked" {
  report = run(short_periods, 5, () => [Vcpu { name: "a", weight: 1, work: fails_from(_, 12ms) }])
  expect used_by(report, 0) == [10ms, 2ms]
}

test "an action that reports more than its slice can't break its cap" {
  report = run(short_periods, 2, () => [
    Vcpu { name: "greedy", weight: 1, cap: Cap.percent(5), work: _ => Outcome { used: 501us } },
  ])

  expect used_by(report, 0) == [500us]
  expect report.vcpus[0].parking?.cause == :overran(501us)
}

test "an action that reports a negative time is parked, and earns nothing by it" {
  outcome = each(Outcome { used: -1us }, Outcome { used: 1ms, wait: -1us })
  report = run(short_periods, 2, () => [Vcpu { name: "a", weight: 1, work: _ => outcome }])
  expect used_by(report, 0) == [0s]
  expect report.vcpus[0].parking?.cause == :negative_time(-1us)
}

test "a vCPU that waits for a disk leaves its core to the others" {
  report = run(short_periods, 2, () => [
    Vcpu { name: "reader", weight: 1, work: _ => Outcome { used: 1ms, wait: 13ms } },
    busy(1),
  ])

  expect used_by(report, 0) == [1ms, 1ms] and used_by(report, 1) == [9ms, 9ms]
}

test "a vCPU can wait for ever" {
  report = run(short_periods, 2, () => [
    Vcpu { name: "a", weight: 1, work: _ => Outcome { used: 1ms, wait: forever } },
  ])

  expect used_by(report, 0) == [1ms, 0ms]
}

test "each vCPU of a large host runs its own action" {
  report = run(short_periods, 1, () => List.filled_by(1_100, i => Vcpu {
    name: "{i}",
    weight: 1,
    work: _ => fail Fault { reason: "{i}" },
  }))

  for vcpu in report.vcpus { expect vcpu.parking?.cause == :failed(vcpu.name) }
}

test "the time that an action really waits isn't simulated time" {
  report = run(short_periods, 1, () => [
    Vcpu {
      name: "a",
      weight: 1,
      work: slice => {
        _ = tasks.sleep(1m)
        compute(slice)
      },
    },
  ])

  expect used_by(report, 0) == [10ms]
}

test "a run needs a vCPU" { expect run(short_periods, 1, () => []) fails :no_vcpus }

test "a run may have all the core time that a Duration holds, and no more" {
  host = Host { cores: 2, period: (1 << 58) * 1us, slice: forever }
  report = run(host, 2, () => [busy(1)])
  expect report.total(0) == Usage { credit: (1 << 60) * 1us, used: (1 << 59) * 1us, steal: 0s }
  expect run(host, 3, () => [busy(1)]) fails :too_long
}

fn reads_slowly(slice: TimeSlice) -> Outcome fails Fault {
  if tasks.sleep(1s) is not :woke { fail Fault { reason: "interrupted" } }
  compute(slice)
}

test "a deadline ends the run, and isn't blamed on a vCPU" {
  expect tasks.limit_waits(2500ms, () => {
    run(short_periods, 1, () => [Vcpu { name: "a", weight: 1, work: reads_slowly }])
  }) fails :canceled
}

test "a run that's already canceled fails, even if no vCPU would ever run" {
  expect tasks.limit_waits(0s, () => run(short_periods, 1, () => [
    busy(1, Cap.percent(0)),
  ])) fails :canceled
}

test "a cancel ends a long stretch of periods in which nothing runs" {
  expect tasks.cancel_when(
    () => run(short_periods, 100_000, () => [busy(1, Cap.percent(0))]),
    // This lets the run get past its first periods.
    () => for _ in 0..5 { _ = tasks.sleep(0s) },
  ) fails :canceled
}

shared port Calls = CallCount { add, so_far }

type CallCount { count: Int = 0 }

fn CallCount.add(edit self) { @count += 1 }
fn CallCount.so_far(self) -> Int { @count }

fn counted_read(slice: TimeSlice) -> Outcome fails Fault {
  Calls.add()
  reads_slowly(slice)
}

test "no action is called after a cancel" with Calls = CallCount {} {
  (deadline, calls) = each((0s, 0), (2500ms, 3))
  expect tasks.limit_waits(deadline, () => {
    run(short_periods, 2, () => [
      Vcpu { name: "a", weight: 1, work: counted_read },
      Vcpu { name: "b", weight: 1, work: counted_read },
    ])
  }) fails :canceled

  expect Calls.so_far() == calls
}

fn polls(wait: Duration) -> Outcome {
  Calls.add()
  Outcome { used: 0s, wait }
}

test "a period ends even if no action uses any time" with Calls = CallCount {} {
  (wait, calls) = each((0s, 2), (1us, 200))
  report = run(Host { cores: 1, period: 100us }, 1, () => [
    Vcpu { name: "a", weight: 1, work: _ => polls(wait) },
    Vcpu { name: "b", weight: 1, work: _ => polls(wait) },
  ])

  expect Calls.so_far() == calls and report.cores == [0s]
}

test split {
  [1, 2, 1], 30ms => [7500us, 15ms, 7500us]
  [1, 1, 1], 10ms => [3334us, 3333us, 3333us]
}
