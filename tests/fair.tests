// The fair policy, and how it differs from credit. Times are in microseconds.

import vcpusched { Cap, Count, Host, Outcome, Report, TimeSlice, Vcpu, Weight }
import ./helpers {
  broken, busy, busy_guests, idle, one_core, one_fair_core, run_logged, steal, total_steal,
  total_used, two_fair_cores, used, wakes_late,
}

fn beside_an_idle_guest(host: Host) -> Report {
  report = vcpusched.run(host, 2, () => [busy(1), busy(3), idle(12)])
  for usage in report.periods {
    expect usage.map(each => each.credit.micros()) == [1_875, 5_625, 22_500]
  }

  report
}

test "under fair, an idle guest's time is shared by weight" {
  report = beside_an_idle_guest(one_fair_core)
  expect used(report) == [[8_000, 22_000, 0], [7_000, 23_000, 0]]
  expect total_steal(report) == [45_000, 15_000, 0]
}

test "under credit, which is the default, an idle guest's time is shared equally" {
  report = beside_an_idle_guest(each(one_core, Host { cores: 1, policy: :credit }))
  expect used(report) == [[13_375, 16_625, 0], [13_375, 16_625, 0]]
  expect steal(report) == [[16_625, 13_375, 0], [16_625, 13_375, 0]]
}

test "a capped guest's time is shared by weight" {
  report = vcpusched.run(one_fair_core, 100, () => [busy(1), busy(3), busy(12, Cap.percent(10))])

  expect total_used(report) == [675_000, 2_025_000, 300_000]
  expect total_steal(report) == [2_325_000, 975_000, 27_000]
}

test "with long slices, equal guests take turns to sit out" {
  host = Host { cores: 2, slice: 30ms, policy: :fair }
  report = vcpusched.run(host, 3, () => [busy(1), busy(1), busy(1)])
  expect used(report) == [[30_000, 30_000, 0], [30_000, 0, 30_000], [0, 30_000, 30_000]]
  expect steal(report) == [[0, 0, 30_000], [0, 30_000, 0], [30_000, 0, 0]]
}

fn read_briefly(slice: TimeSlice) -> Outcome {
  Outcome { used: min(slice.length, 100us), wait: 1ms }
}

test "a light guest that often waits gets the core sooner under fair" {
  (host, time, kept_waiting) =
    each((one_fair_core, 270_100, 29_600), (one_core, 110_000, 1_790_100))
  report = vcpusched.run(host, 100, () => [
    Vcpu { name: "reader", weight: 1, work: read_briefly },
    busy(4),
  ])

  expect total_used(report)[0] == time and total_steal(report)[0] == kept_waiting
}

test "a guest saves nothing up by being idle" {
  report = vcpusched.run(one_fair_core, 11, () => [wakes_late(1), busy(1)])
  expect used(report)[10] == [16_000, 14_000]
}

test "steal starts when a wait ends, and stops when a guest is parked" {
  report = vcpusched.run(one_fair_core, 2, () => [
    busy(1),
    Vcpu {
      name: "reader",
      weight: 1,
      work: slice => Outcome { used: slice.length, wait: 40_500us },
    },
    broken(),
  ])

  expect used(report) == [[29_000, 1_000, 0], [29_000, 1_000, 0]]
  expect steal(report) == [[1_000, 1_000, 2_000], [1_000, 500, 0]]
}

// Who got each slice, and when it started, among busy vCPUs with these weights.
fn slices_of(host: Host, periods: Count, weights: [Weight]) -> List<(Int, Duration)> {
  (_, offers) = run_logged(host, periods, busy_guests(weights))
  offers.map(offer => (offer.vcpu, offer.start * 1us))
}

test "the two largest weights are told apart" {
  expect slices_of(Host { ..one_fair_core, period: 3ms }, 1, [Int.max_value() - 1, Int.max_value()])
    == [(0, 0ms), (1, 1ms), (1, 2ms)]
}

test "a debt that's rounded down shrinks in every period" {
  expect slices_of(one_fair_core, 1_001, [1, 1_000_000]).filter(((vcpu, _)) => vcpu == 0)
    == [(0, 0s), (0, 30s)]
}

test "the longest run has exact levels at the largest weights" {
  period = (1 << 58) * 1us
  host = Host { ..one_fair_core, period, slice: period }
  expect slices_of(host, 4, [Int.max_value() - 1, Int.max_value()])
    == [(0, 0s), (1, period), (1, period * 2), (0, period * 3)]
}

// The rest are the cases that README.md gives under "Comparing the policies".
test "over a long run beside an idle guest, only fair keeps to the weights" {
  (host, times) = each((one_core, (1_337_500, 1_662_500)), (one_fair_core, (750_000, 2_250_000)))
  report = vcpusched.run(host, 100, () => [busy(1), busy(3), idle(12)])
  expect total_used(report) == [times.0, times.1, 0]
  expect total_steal(report) == [times.1, times.0, 0]
}

test "what a guest can't use of two cores is shared by weight" {
  report = vcpusched.run(two_fair_cores, 100, () => [busy(10), busy(3), busy(1)])
  expect total_used(report) == [3_000_000, 2_250_000, 750_000]
}

test "guests with a core each get the same, whatever their weights" {
  expect total_used(vcpusched.run(two_fair_cores, 100, () => [busy(1), busy(3)]))
    == [3_000_000, 3_000_000]
}

test "time on a core that nobody else wants is only partly paid back" {
  report = vcpusched.run(two_fair_cores, 100, () => [
    busy(1),
    busy(3),
    busy(12, Cap.percent(50)),
    busy(12, Cap.percent(50)),
  ])
  expect total_used(report) == [1_103_000, 1_897_000, 1_500_000, 1_500_000]
}
