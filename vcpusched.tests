// How `run` calls and waits for actions, when it refuses or gives up, and `split`.

import tasks
import ./tests/helpers { busy, compute, short_periods, used_by }

test "busy vCPUs share the cores by weight, up to their caps" {
  report = run(Host { cores: 2 }, 10, () => [
    Vcpu { name: "web", weight: 2, work: compute },
    Vcpu { name: "db", weight: 2, work: compute },
    Vcpu { name: "batch", weight: 2, cap: Cap.percent(20), work: compute },
  ])

  expect report.vcpus.map(vcpu => vcpu.name) == ["web", "db", "batch"]
  expect used_by(report, 2) == List.filled(10, 6ms)
  expect report.total(0) == Usage { credit: 200ms, used: 270ms, steal: 30ms }
  expect report.total(1) == Usage { credit: 200ms, used: 270ms, steal: 30ms }
  expect report.cores == [300ms, 300ms]
}

test "vCPUs with the same name each have a row, and a core each up to their caps" {
  report = run(Host { cores: 3 }, 2, () => [
    busy(1, Cap.percent(0)),
    busy(1, Cap { numerator: 1, denominator: 3 }),
    busy(1, Cap.percent(100)),
  ])

  expect report.vcpu_table().lines() == [
    "vCPU  weight     cap  credit us  used us  steal us    load  peak us  parked",
    "busy       1    0.0%     60,000        0         0    0.0%        0  -",
    "busy       1   33.3%     60,000   20,000         0   33.3%   10,000  -",
    "busy       1  100.0%     60,000   60,000         0  100.0%   30,000  -",
  ]
  expect report.cores == [60ms, 20ms, 0s]
}

test "a vCPU that waits for a disk leaves its core to the others" {
  report = run(short_periods, 2, () => [
    Vcpu { name: "reader", weight: 1, work: _ => Outcome { used: 1ms, wait: 13ms } },
    busy(1),
  ])

  expect used_by(report, 0) == [1ms, 1ms] and used_by(report, 1) == [9ms, 9ms]
}

test "a vCPU can wait for ever" {
  report = run(short_periods, 2, () => [
    Vcpu { name: "a", weight: 1, work: _ => Outcome { used: 1ms, wait: forever } },
  ])

  expect used_by(report, 0) == [1ms, 0ms]
}

test "each vCPU of a large host runs its own action" {
  report = run(short_periods, 1, () => List.filled_by(1_100, i => Vcpu {
    name: "{i}",
    weight: 1,
    work: _ => fail Fault { reason: "{i}" },
  }))

  for vcpu in report.vcpus { expect vcpu.parking?.cause == :failed(vcpu.name) }
}

test "the time that an action really waits isn't simulated time" {
  report = run(short_periods, 1, () => [
    Vcpu {
      name: "a",
      weight: 1,
      work: slice => {
        _ = tasks.sleep(1m)
        compute(slice)
      },
    },
  ])

  expect used_by(report, 0) == [10ms]
}

test "a run needs a vCPU" { expect run(short_periods, 1, () => []) fails :no_vcpus }

test "a run may have all the core time that a Duration holds, and no more" {
  host = Host { cores: 2, period: (1 << 58) * 1us, slice: forever }
  report = run(host, 2, () => [busy(1)])
  expect report.total(0) == Usage { credit: (1 << 60) * 1us, used: (1 << 59) * 1us, steal: 0s }
  expect run(host, 3, () => [busy(1)]) fails :too_long
}

test "a run that fails says why, and having no vCPUs comes before being too long" {
  host = Host { cores: 2, period: (1 << 59) * 1us }
  expect run(host, 3, () => []) fails :no_vcpus
  expect run(host, 3, () => [busy(1)]) fails :too_long

  expect "{RunError.no_vcpus}" == "there are no vCPUs to run"
  expect "{RunError.too_long}" == "the run has more core time than a Duration holds"
  expect "{RunError.canceled}" == "the run was canceled, or passed its deadline"
}

fn reads_slowly(slice: TimeSlice) -> Outcome fails Fault {
  if tasks.sleep(1s) is not :woke { fail Fault { reason: "interrupted" } }
  compute(slice)
}

test "a deadline ends the run, and isn't blamed on a vCPU" {
  expect tasks.limit_waits(2500ms, () => {
    run(short_periods, 1, () => [Vcpu { name: "a", weight: 1, work: reads_slowly }])
  }) fails :canceled
}

test "a run that's already canceled fails, even if no vCPU would ever run" {
  expect tasks.limit_waits(0s, () => run(short_periods, 1, () => [
    busy(1, Cap.percent(0)),
  ])) fails :canceled
}

test "a cancel ends a long stretch of periods in which nothing runs" {
  expect tasks.cancel_when(
    () => run(short_periods, 100_000, () => [busy(1, Cap.percent(0))]),
    // This lets the run get past its first periods.
    () => for _ in 0..5 { _ = tasks.sleep(0s) },
  ) fails :canceled
}

shared port Calls = CallCount { add, so_far }

type CallCount { count: Int = 0 }

fn CallCount.add(edit self) { @count += 1 }
fn CallCount.so_far(self) -> Int { @count }

fn counted_read(slice: TimeSlice) -> Outcome fails Fault {
  Calls.add()
  reads_slowly(slice)
}

test "no action is called after a cancel" with Calls = CallCount {} {
  (deadline, calls) = each((0s, 0), (2500ms, 3))
  expect tasks.limit_waits(deadline, () => {
    run(short_periods, 2, () => [
      Vcpu { name: "a", weight: 1, work: counted_read },
      Vcpu { name: "b", weight: 1, work: counted_read },
    ])
  }) fails :canceled

  expect Calls.so_far() == calls
}

fn polls(wait: Duration) -> Outcome {
  Calls.add()
  Outcome { used: 0s, wait }
}

test "a period ends even if no action uses any time" with Calls = CallCount {} {
  (wait, calls) = each((0s, 2), (1us, 200))
  report = run(Host { cores: 1, period: 100us }, 1, () => [
    Vcpu { name: "a", weight: 1, work: _ => polls(wait) },
    Vcpu { name: "b", weight: 1, work: _ => polls(wait) },
  ])

  expect Calls.so_far() == calls and report.cores == [0s]
}

test split {
  [1, 2, 1], 30ms => [7500us, 15ms, 7500us]
  [1, 1, 1], 10ms => [3334us, 3333us, 3333us]
}
