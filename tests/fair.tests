// The fair policy, and how it differs from credit. Times are in microseconds.

import vcpusched { Cap, Fault, Host, Outcome, Report, TimeSlice, Vcpu, Weight }

const fair = Host { cores: 1, policy: :fair }

fn compute(slice: TimeSlice) -> Outcome { Outcome { used: slice.length } }

fn busy(weight: Weight) -> Vcpu { Vcpu { name: "busy", weight, work: compute } }

fn idle(weight: Weight) -> Vcpu {
  Vcpu { name: "idle", weight, work: _ => Outcome { used: 0s } }
}

fn used(report: Report) -> List<List<Int>> {
  report.periods.map(usage => usage.map(each => each.used.micros()))
}

fn steal(report: Report) -> List<List<Int>> {
  report.periods.map(usage => usage.map(each => each.steal.micros()))
}

fn total_used(report: Report) -> List<Int> {
  List.filled_by(report.vcpus.size, vcpu => report.total(vcpu).used.micros())
}

fn total_steal(report: Report) -> List<Int> {
  List.filled_by(report.vcpus.size, vcpu => report.total(vcpu).steal.micros())
}

fn beside_an_idle_guest(host: Host) -> Report {
  report = vcpusched.run(host, 2, () => [busy(1), busy(3), idle(12)])
  for usage in report.periods {
    expect usage.map(each => each.credit.micros()) == [1_875, 5_625, 22_500]
  }

  report
}

test "under fair, an idle guest's time is shared by weight" {
  report = beside_an_idle_guest(fair)
  expect used(report) == [[8_000, 22_000, 0], [7_000, 23_000, 0]]
  expect total_steal(report) == [45_000, 15_000, 0]
}

test "under credit, which is the default, an idle guest's time is shared equally" {
  report = beside_an_idle_guest(each(Host { cores: 1 }, Host { cores: 1, policy: :credit }))
  expect used(report) == [[13_375, 16_625, 0], [13_375, 16_625, 0]]
  expect steal(report) == [[16_625, 13_375, 0], [16_625, 13_375, 0]]
}

test "a capped guest's time is shared by weight" {
  report = vcpusched.run(fair, 100, () => [
    busy(1),
    busy(3),
    Vcpu { name: "capped", weight: 12, cap: Cap.percent(10), work: compute },
  ])

  expect total_used(report) == [675_000, 2_025_000, 300_000]
  expect total_steal(report) == [2_325_000, 975_000, 27_000]
}

test "with long slices, equal guests take turns to sit out" {
  host = Host { cores: 2, slice: 30ms, policy: :fair }
  report = vcpusched.run(host, 3, () => [busy(1), busy(1), busy(1)])
  expect used(report) == [[30_000, 30_000, 0], [30_000, 0, 30_000], [0, 30_000, 30_000]]
  expect steal(report) == [[0, 0, 30_000], [0, 30_000, 0], [30_000, 0, 0]]
}

fn read_briefly(slice: TimeSlice) -> Outcome {
  Outcome { used: min(slice.length, 100us), wait: 1ms }
}

test "a light guest that often waits gets the core sooner under fair" {
  (host, time, kept_waiting) =
    each((fair, 270_100, 29_600), (Host { cores: 1 }, 110_000, 1_790_100))
  report = vcpusched.run(host, 100, () => [
    Vcpu { name: "reader", weight: 1, work: read_briefly },
    busy(4),
  ])

  expect total_used(report)[0] == time and total_steal(report)[0] == kept_waiting
}

fn wake_late(slice: TimeSlice) -> Outcome {
  Outcome { used: if slice.period < 10 { 0s } else { slice.length } }
}

test "a guest saves nothing up by being idle" {
  report =
    vcpusched.run(fair, 11, () => [Vcpu { name: "late", weight: 1, work: wake_late }, busy(1)])
  expect used(report)[10] == [16_000, 14_000]
}

test "steal starts when a wait ends, and stops when a guest is parked" {
  report = vcpusched.run(fair, 2, () => [
    busy(1),
    Vcpu {
      name: "reader",
      weight: 1,
      work: slice => Outcome { used: slice.length, wait: 40_500us },
    },
    Vcpu { name: "broken", weight: 1, work: _ => fail Fault { reason: "crashed" } },
  ])

  expect used(report) == [[29_000, 1_000, 0], [29_000, 1_000, 0]]
  expect steal(report) == [[1_000, 1_000, 2_000], [1_000, 500, 0]]
}

shared port Slices = SliceLog { add, so_far }

type SliceLog { seen: List<(Int, Duration)> = [] }

fn SliceLog.add(edit self, vcpu: Int, start: Duration) { @seen.push((vcpu, start)) }
fn SliceLog.so_far(self) -> List<(Int, Duration)> { @seen }

// Who got each slice, and when it started, among busy vCPUs with these weights.
fn slices_of(host: Host, periods: vcpusched.Count, weights: [Weight]) -> List<(Int, Duration)> {
  with Slices = SliceLog {} {
    _ = vcpusched.run(host, periods, () => List.filled_by(weights.size, vcpu => Vcpu {
      name: "busy",
      weight: weights[vcpu],
      work: slice => {
        Slices.add(vcpu, slice.start)
        compute(slice)
      },
    }))

    Slices.so_far()
  }
}

test "the two largest weights are told apart" {
  expect slices_of(Host { ..fair, period: 3ms }, 1, [Int.max_value() - 1, Int.max_value()])
    == [(0, 0ms), (1, 1ms), (1, 2ms)]
}

test "a debt that's rounded down shrinks in every period" {
  expect slices_of(fair, 1_001, [1, 1_000_000]).filter(((vcpu, _)) => vcpu == 0)
    == [(0, 0s), (0, 30s)]
}

test "the longest run has exact levels at the largest weights" {
  period = (1 << 58) * 1us
  host = Host { ..fair, period, slice: period }
  expect slices_of(host, 4, [Int.max_value() - 1, Int.max_value()])
    == [(0, 0s), (1, period), (1, period * 2), (0, period * 3)]
}

// The rest are the cases that README.md gives under "Comparing the policies".
test "over a long run beside an idle guest, only fair keeps to the weights" {
  (host, times) = each((Host { cores: 1 }, (1_337_500, 1_662_500)), (fair, (750_000, 2_250_000)))
  report = vcpusched.run(host, 100, () => [busy(1), busy(3), idle(12)])
  expect total_used(report) == [times.0, times.1, 0]
  expect total_steal(report) == [times.1, times.0, 0]
}

const two_cores = Host { cores: 2, policy: :fair }

test "what a guest can't use of two cores is shared by weight" {
  report = vcpusched.run(two_cores, 100, () => [busy(10), busy(3), busy(1)])
  expect total_used(report) == [3_000_000, 2_250_000, 750_000]
}

test "guests with a core each get the same, whatever their weights" {
  expect total_used(vcpusched.run(two_cores, 100, () => [busy(1), busy(3)]))
    == [3_000_000, 3_000_000]
}

fn half_capped() -> Vcpu {
  Vcpu { name: "capped", weight: 12, cap: Cap.percent(50), work: compute }
}

test "time on a core that nobody else wants is only partly paid back" {
  report = vcpusched.run(two_cores, 100, () => [busy(1), busy(3), half_capped(), half_capped()])
  expect total_used(report) == [1_103_000, 1_897_000, 1_500_000, 1_500_000]
}
