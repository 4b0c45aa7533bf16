// The fair policy's rules, and its arithmetic at the extremes. Times are in microseconds.

import vcpusched { Cap, Count, Host, Outcome, Weight }
import ./helpers {
  Guest, all_busy, broken, busy, busy_guests, one_fair_core, run_logged, steal, total_steal,
  total_used, two_fair_cores, used, wakes_late,
}

test "a capped guest's time is shared by weight" {
  report = vcpusched.run(one_fair_core, 100, () => [busy(1), busy(3), busy(12, Cap.percent(10))])

  expect total_used(report) == [675_000, 2_025_000, 300_000]
  expect total_steal(report) == [2_325_000, 975_000, 27_000]
}

test "with long slices, equal guests take turns to sit out" {
  host = Host { cores: 2, slice: 30ms, policy: :fair }
  report = vcpusched.run(host, 3, () => [busy(1), busy(1), busy(1)])
  expect used(report) == [[30_000, 30_000, 0], [30_000, 0, 30_000], [0, 30_000, 30_000]]
  expect steal(report) == [[0, 0, 30_000], [0, 30_000, 0], [30_000, 0, 0]]
}

test "with long slices, each guest gets the share of its weight" {
  report =
    vcpusched.run(Host { ..two_fair_cores, slice: 10ms }, 1_000, () => all_busy([1, 1, 2, 4]))
  expect total_used(report) == [7_510_000, 7_500_000, 15_000_000, 29_990_000]
}

test "a guest saves nothing up by being idle" {
  report = vcpusched.run(one_fair_core, 11, () => [wakes_late(1), busy(1)])
  expect used(report)[10] == [16_000, 14_000]
}

test "parked guests count toward the limit on a head start" {
  report = vcpusched.run(two_fair_cores, 11, () => [
    busy(1),
    busy(2),
    wakes_late(2),
    wakes_late(2),
    broken(),
    broken(),
  ])
  expect used(report)[10] == [7_000, 22_000, 16_000, 15_000, 0, 0]
}

test "a cap of 100% costs no head start" {
  cap = each([none, some(Cap.percent(100))])
  host = Host { ..two_fair_cores, slice: 30ms }
  report = vcpusched.run(host, 1_000, () => [busy(1), busy(1), busy(1), busy(4, cap)])
  expect total_used(report) == [10_020_000, 10_020_000, 9_990_000, 29_970_000]
}

test "a debt lasts through a period with no slices" {
  (_, offers) = run_logged(Host { ..one_fair_core, period: 4ms }, 3, [
    Guest { weight: 1, first_answer: Outcome { used: 1ms, wait: 7ms } },
    Guest { weight: 1, first_answer: Outcome { used: 0s, wait: 7ms } },
  ])

  expect offers.map(offer => (offer.vcpu, offer.start))
    == [(0, 0), (1, 1_000), (1, 8_000), (0, 9_000), (1, 10_000), (0, 11_000)]
}

// Who got each slice, and when it started, among busy vCPUs with these weights.
fn slices_of(host: Host, periods: Count, weights: [Weight]) -> List<(Int, Duration)> {
  (_, offers) = run_logged(host, periods, busy_guests(weights))
  offers.map(offer => (offer.vcpu, offer.start * 1us))
}

test "the two largest weights are told apart" {
  expect slices_of(Host { ..one_fair_core, period: 3ms }, 1, [Int.max_value() - 1, Int.max_value()])
    == [(0, 0ms), (1, 1ms), (1, 2ms)]
}

test "a debt that's rounded down shrinks in every period" {
  expect slices_of(one_fair_core, 1_001, [1, 1_000_000]).filter(((vcpu, _)) => vcpu == 0)
    == [(0, 0s), (0, 30s)]
}

test "the longest run has exact levels at the largest weights" {
  period = (1 << 58) * 1us
  host = Host { ..one_fair_core, period, slice: period }
  expect slices_of(host, 4, [Int.max_value() - 1, Int.max_value()])
    == [(0, 0s), (1, period), (1, period * 2), (0, period * 3)]
}

test "nothing overflows at the largest weight, with more slices of head start than an Int holds" {
  host = Host { ..two_fair_cores, period: (1 << 58) * 1us, slice: (1 << 56) * 1us }
  report = vcpusched.run(host, 2, () => {
    all_busy([1, Int.max_value()]) + List.filled_by(200, _ => busy(1, Cap.percent(0)))
  })

  expect total_used(report) == [1 << 59, 1 << 59] + List.filled(200, 0)
}
