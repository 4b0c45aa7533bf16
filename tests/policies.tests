// The same guests under each policy. Times are in microseconds.

import vcpusched { Host, Outcome, Report, TimeSlice, Vcpu }
import ./helpers { busy, idle, one_core, one_fair_core, steal, total_steal, total_used, used }

fn beside_an_idle_guest(host: Host) -> Report {
  report = vcpusched.run(host, 2, () => [busy(1), busy(3), idle(12)])
  for usage in report.periods {
    expect usage.map(each => each.credit.micros()) == [1_875, 5_625, 22_500]
  }

  report
}

test "under fair, an idle guest's time is shared by weight" {
  report = beside_an_idle_guest(one_fair_core)
  expect used(report) == [[8_000, 22_000, 0], [7_000, 23_000, 0]]
  expect total_steal(report) == [45_000, 15_000, 0]
}

test "under credit, which is the default, an idle guest's time is shared equally" {
  report = beside_an_idle_guest(each(one_core, Host { cores: 1, policy: :credit }))
  expect used(report) == [[13_375, 16_625, 0], [13_375, 16_625, 0]]
  expect steal(report) == [[16_625, 13_375, 0], [16_625, 13_375, 0]]
}

// README.md gives this case under "Choosing a policy".
test "over a long run beside an idle guest, only fair keeps to the weights" {
  (host, times) = each((one_core, (1_337_500, 1_662_500)), (one_fair_core, (750_000, 2_250_000)))
  report = vcpusched.run(host, 100, () => [busy(1), busy(3), idle(12)])
  expect total_used(report) == [times.0, times.1, 0]
  expect total_steal(report) == [times.1, times.0, 0]
}

fn read_briefly(slice: TimeSlice) -> Outcome {
  Outcome { used: min(slice.length, 100us), wait: 1ms }
}

test "a light guest that often waits gets the core sooner under fair" {
  (host, time, kept_waiting) =
    each((one_fair_core, 270_100, 29_600), (one_core, 110_000, 1_790_100))
  report = vcpusched.run(host, 100, () => [
    Vcpu { name: "reader", weight: 1, work: read_briefly },
    busy(4),
  ])

  expect total_used(report)[0] == time and total_steal(report)[0] == kept_waiting
}
