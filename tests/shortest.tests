// A host's shortest slice. Times are in microseconds.

import sim
import tasks
import vcpusched { Cap, Host, Policy, Report }
import ./helpers { Guest, Offer, busy_guests, credit, one_core, run_logged, steal, used }

test "a shortest slice does away with slivers, and leaves the credits alone" {
  guests = List.filled(29, Guest { weight: 1 })
  (before, slivers) = run_logged(one_core, 1, guests)
  expect slivers.size == 58
  expect used(before) == [List.filled(14, 1_035) + List.filled(15, 1_034)]

  (after, offers) = run_logged(Host { cores: 1, shortest_slice: 500us }, 1, guests)
  expect offers.size == 31
  expect used(after) == [List.filled(2, 1_500) + List.filled(27, 1_000)]
  expect credit(after) == credit(before)
}

test "a slice still stops at the period's end, and nothing is carried over" {
  (report, offers) =
    run_logged(Host { cores: 1, period: 3_300us, shortest_slice: 200us }, 2, busy_guests([1, 1, 1]))
  turns: List<(Int, Int)> = [(0, 1_000), (1, 1_000), (2, 1_000), (0, 200), (1, 100)]
  expect offers.map(offer => (offer.vcpu, offer.length)) == turns + turns
  expect used(report) == [[1_200, 1_100, 1_000], [1_200, 1_100, 1_000]]
  expect steal(report) == [[2_100, 2_200, 2_300], [2_100, 2_200, 2_300]]
}

test "credit still cuts a slice, down to the shortest" {
  (shortest_slice, light, heavy) =
    each((625us, 13_375, 16_625), (626us, 13_374, 16_626), (1ms, 13_000, 17_000))
  guests = busy_guests([1, 3]) + [Guest { weight: 12, wants: 0s }]
  (report, _) = run_logged(Host { cores: 1, shortest_slice }, 1, guests)
  expect used(report) == [[light, heavy, 0]]
}

test "the shortest slice holds on every core" {
  (report, offers) =
    run_logged(Host { cores: 2, period: 3ms, shortest_slice: 500us }, 1, busy_guests([1, 1, 1, 2]))
  expect used(report) == [[1_500, 1_000, 1_000, 2_500]]
  expect offers.last_items(2) == [
    Offer { vcpu: 3, core: 1, start: 2_000, length: 500 },
    Offer { vcpu: 0, core: 1, start: 2_500, length: 500 },
  ]
}

test "an action may use less than the shortest slice, and is charged just that" {
  (report, offers) = run_logged(Host { cores: 1, period: 3ms, shortest_slice: 500us }, 1, [
    Guest { weight: 1, wants: 50us, wait: 5ms },
    Guest { weight: 29, wait: 5ms },
  ])

  expect offers.filter(offer => offer.vcpu == 0)
    == [Offer { vcpu: 0, core: 0, start: 1_000, length: 500 }]
  expect credit(report)[0][0] == 100 and used(report)[0][0] == 50
  expect report.vcpus[0].parking is none
}

test "under fair, a slice still stops at the period's end" {
  host = Host { cores: 1, period: 2_300us, policy: :fair, shortest_slice: 500us }
  (report, offers) = run_logged(host, 2, busy_guests([1, 1]))
  expect used(report) == [[1_300, 1_000], [1_000, 1_300]]
  expect offers.map(offer => offer.length) == [1_000, 1_000, 300, 1_000, 1_000, 300]
}

test "the shortest slice may be longer than the period" {
  (policy, second) = each((Policy.credit, 0), (Policy.fair, 1))
  host = Host { cores: 1, period: 500us, policy, shortest_slice: 800us }
  (report, offers) = run_logged(host, 2, busy_guests([1, 1]))
  expect offers == [
    Offer { vcpu: 0, core: 0, start: 0, length: 500 },
    Offer { vcpu: second, core: 0, start: 500, length: 500 },
  ]
  expect steal(report) == [[0, 500], if second == 0 { [0, 500] } else { [500, 0] }]
}

// Returns false if building the host panics.
fn is_accepted(shortest_slice: Duration) -> Bool {
  _ = tasks.isolated(() => Host { cores: 1, shortest_slice }) catch _ { return false }
  true
}

test "a shortest slice is from 1 us up to the host's slice" {
  expect is_accepted(1us) and is_accepted(1_000us)
  expect (Host { cores: 1 }).shortest_slice == 1us

  sim.allow_panics(3)
  expect not is_accepted(0us) and not is_accepted(1_001us) and not is_accepted(-1us)
}

test "a vCPU gets the last of its cap, even if that's less than the shortest slice" {
  host = Host { cores: 1, policy: each(Policy.all), shortest_slice: 500us }
  (report, offers) = run_logged(host, 2, [Guest { weight: 1, cap: Cap.percent(4) }])
  expect offers.map(offer => offer.length) == [1_000, 200, 1_000, 200]
  expect used(report) == [[1_200], [1_200]] and steal(report) == [[0], [0]]
}

test "a capped vCPU can still get a sliver" {
  host = Host { cores: 1, policy: each(Policy.all), shortest_slice: 500us }
  (_, offers) =
    run_logged(host, 1, [Guest { weight: 1, cap: Cap { numerator: 1_001, denominator: 30_000 } }])
  expect offers.map(offer => offer.length) == [1_000, 1]
}

test "a vCPU whose whole cap is less than the shortest slice still runs" {
  host = Host { cores: 1, policy: each(Policy.all), shortest_slice: 500us }
  (report, _) = run_logged(host, 1, [Guest { weight: 1, cap: Cap.percent(1) }, Guest { weight: 1 }])
  expect used(report) == [[300, 29_700]]
}

test "a slice that outlasts the credit still stops at the cap" {
  (report, offers) = run_logged(Host { cores: 1, shortest_slice: 500us }, 1, [
    Guest { weight: 1, cap: Cap.percent(1) },
    Guest { weight: 299, wants: 0s },
  ])

  expect credit(report)[0][0] == 100 and used(report)[0][0] == 300
  expect offers.filter(offer => offer.vcpu == 0).map(offer => offer.length) == [300]
  expect report.vcpus[0].parking is none
}

// The rest are the cases that EXAMPLES.md gives under "Who gains and who loses by a shortest
// slice".
test "the last of many equal vCPUs never run, unless the policy is fair" {
  guests = List.filled(40, Guest { weight: 1 })
  (before, _) = run_logged(one_core, 4, guests)
  expect used(before) == List.filled(4, List.filled(40, 750))

  (after, _) = run_logged(Host { cores: 1, shortest_slice: 1ms }, 4, guests)
  expect used(after) == List.filled(4, List.filled(30, 1_000) + List.filled(10, 0))
  expect after.total(39).steal == after.length()

  (fair, _) = run_logged(Host { cores: 1, policy: :fair, shortest_slice: 1ms }, 12, guests)
  for periods in used(fair).chunks(4) {
    for vcpu in 0..40 { expect periods.sum(times => times[vcpu]) == 3_000 }
  }
}

test "a light vCPU can gain by a shortest slice, or lose all its time" {
  (heavy, shortest_slice, light_time) =
    each((49, 1us, 600), (49, 1ms, 1_000), (99, 1us, 300), (99, 1ms, 0))
  (report, _) = run_logged(Host { cores: 1, shortest_slice }, 2, busy_guests([heavy, 1]))
  expect used(report) == [[30_000 - light_time, light_time], [30_000 - light_time, light_time]]
}

// What the guests use of one core in a period, with no shortest slice and then with one of 1 ms.
fn without_and_with(guests: [Guest]) -> List<List<Int>> {
  [1us, 1ms].flat_map(
    shortest_slice => used(run_logged(Host { cores: 1, shortest_slice }, 1, guests).0)
  )
}

test "beside an idle guest, the earliest can lose though a slice outlasts its credit" {
  unequal = without_and_with(busy_guests([1, 3]) + [Guest { weight: 12, wants: 0s }])
  expect unequal == [[13_375, 16_625, 0], [13_000, 17_000, 0]]

  equal = without_and_with(busy_guests([1, 1]) + [Guest { weight: 5, wants: 0s }])
  expect equal == [[15_286, 14_714, 0], [15_000, 15_000, 0]]
}

test "beside a capped guest, the earliest of equals can lose or gain" {
  expect without_and_with(busy_guests([1, 1]) + [Guest { weight: 5, cap: Cap.percent(20) }])
    == [[12_286, 11_714, 6_000], [12_000, 12_000, 6_000]]
  expect without_and_with(busy_guests([1, 1]) + [Guest { weight: 5, cap: Cap.percent(10) }])
    == [[13_714, 13_286, 3_000], [14_000, 13_000, 3_000]]
}

// Whether a vCPU that uses all of its slices got one that began within its credit and ended past
// it.
fn outlasted_credit(vcpu: Int, report: Report, offers: [Offer]) -> Bool {
  var left = credit(report)[0][vcpu]
  for offer in offers.filter(offer => offer.vcpu == vcpu) {
    if 0 < left < offer.length { return true }
    left -= offer.length
  }

  false
}

type Few = Int where 1 <= it <= 50
type Weights = List<Few> where 1 <= it.size <= 40
type Shortest = Int where 1 <= it <= 1_000

test "with no spare time, a vCPU gains exactly if a slice outlasts its credit" (
  weights: Weights,
  shortest: Shortest,
) {
  guests = weights.map(weight => Guest { weight })
  (before, _) = run_logged(one_core, 1, guests)
  expect used(before) == credit(before)

  (after, offers) = run_logged(Host { cores: 1, shortest_slice: shortest * 1us }, 1, guests)
  for vcpu in 0..weights.size {
    expect (used(after)[0][vcpu] > used(before)[0][vcpu]) == outlasted_credit(vcpu, after, offers)
  }
}
