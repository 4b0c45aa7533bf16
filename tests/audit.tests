// Runs hosts of a realistic size, which are too slow for the model in model.tests. It records what
// each action was offered and what it answered, and then audits that record against the rules.

import random
import vcpusched {
  Cap, Cause, Fault, Host, Outcome, Parking, Policy, Report, TimeSlice, Usage, Vcpu,
}

type Habit = computes | reads | sleeps | misbehaves

data Guest { weight: vcpusched.Weight, cap: Cap?, habit: Habit }
data Setup { host: Host, periods: vcpusched.Count, guests: List<Guest> }

// `outcome` is none if the action failed.
data Call { vcpu: Int, slice: TimeSlice, outcome: Outcome? }

fn pick<T: Copy + Owned>(edit rng: random.Rng, choices: [T]) -> T {
  choices[rng.below(choices.size)]
}

// The round numbers that people choose, and arbitrary ones between them.
fn draw_setup(edit rng: random.Rng, policy: Policy) -> Setup {
  slice = pick(edit rng, [100us, 1ms, 2ms, 5ms, 10ms, 30ms, 1s, (1 + rng.below(50_000)) * 1us])
  shortest_slice = pick(edit rng, [1us, 1us, slice, (1 + rng.below(slice.micros())) * 1us])
  period = pick(edit rng, [slice * 6, slice * 10, (1 + rng.below(slice.micros() * 8)) * 1us])
  cores = pick(edit rng, [1, 2, 4, 8, 16, 1 + rng.below(40)])
  var guests = List<Guest>()
  for _ in 0..1 + rng.below(4 * cores + 24) { guests.push(draw_guest(edit rng)) }
  host = Host { cores, period, slice, shortest_slice, policy }
  Setup { host, periods: 1 + rng.below(8), guests }
}

fn draw_guest(edit rng: random.Rng) -> Guest {
  weight = pick(edit rng, [1, 100, 256, 1_000, 1_024, 65_535, 1 + rng.below(1_000_000)])
  cap: Cap? = match rng.below(4) {
    0 => Cap.percent(rng.below(101))
    1 => Cap { numerator: rng.below(1_000), denominator: 999 }
    else => none
  }

  Guest { weight, cap, habit: pick(edit rng, Habit.all) }
}

fn draw_outcome(edit rng: random.Rng, habit: Habit, length: Duration) -> Outcome? {
  part = rng.below(length.micros() + 1) * 1us
  match habit {
    :computes => Outcome { used: length }
    :reads => Outcome { used: part, wait: rng.below(length.micros() * 20) * 1us }
    :sleeps => Outcome { used: part, wait: pick(edit rng, [0s, 2ms, 60ms, 250ms, 3s, 1h]) }
    :misbehaves => match rng.below(12) {
      0 => none
      1 => Outcome { used: length + 1us + part, wait: part }
      2 => Outcome { used: -1us - part }
      3 => Outcome { used: part, wait: -1ms }
      4 => Outcome { used: 0s }
      else => Outcome { used: length }
    }
  }
}

shared port Workload = Recording { answer, calls_made }

type Recording { rng: random.Rng, seen: List<Call> = [] }

fn Recording.answer(edit self, vcpu: Int, habit: Habit, slice: TimeSlice) -> Outcome? {
  outcome = draw_outcome(edit @rng, habit, slice.length)
  @seen.push(Call { vcpu, slice, outcome })
  outcome
}

fn Recording.calls_made(self) -> List<Call> { @seen }

fn declare(guests: [Guest]) -> List<Vcpu> {
  var vcpus = List<Vcpu>()
  for i, Guest { weight, cap, habit } in guests {
    vcpus.push(Vcpu {
      name: "guest {i}",
      weight,
      cap,
      work: slice => Workload.answer(i, habit, slice) else fail Fault { reason: "{i} crashed" },
    })
  }

  vcpus
}

// What the calls so far say of one vCPU. `limit` is the most that it may use in a period.
data Tally {
  weight: Int,
  limit: Duration,
  credit: Duration = 0s,
  used: Duration = 0s,
  steal: Duration = 0s,
  debt: Duration = 0s,
  away_until: Duration = 0s,
  parking: Parking? = none,
}

fn Tally.may_run(self) -> Bool { @parking is none and @used < @limit }

// Its level is this divided by its weight.
fn Tally.owed(self) -> Int { (@debt + @used).micros() }

// `starts` has the tally that each slice of this period began with.
data Audit {
  host: Host,
  vcpus: List<Tally>,
  free_at: List<Duration>,
  busy: List<Duration>,
  starts: List<Tally> = [],
}

fn Audit.new(setup: Setup) -> Audit {
  period = setup.host.period
  vcpus = setup.guests.map(guest => Tally {
    weight: guest.weight,
    limit: if guest.cap is some(cap) { period * cap.numerator / cap.denominator } else { period },
  })

  zeros = List.filled(setup.host.cores, 0s)
  Audit { host: setup.host, vcpus, free_at: zeros, busy: zeros }
}

fn Audit.begin_period(edit self, guests: [Guest], number: Int) {
  total = @host.period * @host.cores
  var whole = 0, left_over = total
  for i, vcpu in @vcpus {
    if vcpu.parking is none { whole += guests[i].weight }
  }

  for i, edit vcpu in @vcpus {
    vcpu.credit = if vcpu.parking is none { total * guests[i].weight / whole } else { 0s }
    vcpu.used = 0s
    vcpu.steal = 0s
    vcpu.away_until = max(vcpu.away_until, @host.period * number)
    left_over -= vcpu.credit
  }

  for edit vcpu in @vcpus {
    if vcpu.parking is none and left_over > 0s {
      vcpu.credit += 1us
      left_over -= 1us
    }
  }

  @free_at = List.filled(@host.cores, @host.period * number)
}

// The first moment at which a vCPU is ready and a core is free.
fn Audit.first_chance(self) -> Duration {
  var ready = forever
  for vcpu in @vcpus {
    if vcpu.may_run() { ready = min(ready, vcpu.away_until) }
  }

  max(ready, @free_at.min() else panic("a host has a core"))
}

fn Audit.check_offer(self, call: Call, end: Duration) {
  TimeSlice { core, start, length, .. } = call.slice
  expect start == @first_chance() and start < end
  expect core == @free_at.find_where(time => time <= start)

  chosen = @vcpus[call.vcpu]
  left = chosen.credit - chosen.used
  expect chosen.may_run() and chosen.away_until <= start
  for i, other in @vcpus {
    if other.may_run() and other.away_until <= start {
      match @host.policy {
        :credit => expect (other.credit - other.used, call.vcpu) <= (left, i)
        :fair =>
          expect (chosen.owed() * other.weight, call.vcpu) <= (other.owed() * chosen.weight, i)
      }
    }
  }

  longest = min(@host.slice, min(end - start, chosen.limit - chosen.used))
  cut = if @host.policy is :credit and 0s < left < longest { left } else { longest }
  expect length == if cut < @host.shortest_slice { min(@host.shortest_slice, longest) } else { cut }
}

fn Audit.record(edit self, call: Call, end: Duration) {
  TimeSlice { period, core, start, length } = call.slice
  used = call.outcome?.used else 0s
  wait = call.outcome?.wait else 0s
  cause: Cause? = if call.outcome is none {
    :failed("{call.vcpu} crashed")
  } else if used < 0s or wait < 0s {
    :negative_time(min(used, wait))
  } else if used > length {
    :overran(used)
  } else {
    none
  }

  charged = if cause is some(:negative_time(_)) { 0s } else { min(used, length) }
  @starts.push(@vcpus[call.vcpu])
  edit vcpu = @vcpus[call.vcpu]
  vcpu.used += charged
  if call.outcome != (Outcome { used: 0s }) { vcpu.steal += start - vcpu.away_until }
  vcpu.away_until = if used == 0s and wait == 0s { end } else { start + used + wait }
  if cause is some(why) { vcpu.parking = Parking { period, at: start, cause: why } }
  @free_at[core] = start + charged
  @busy[core] += charged
}

fn Audit.end_period(edit self, end: Duration) {
  var mark = 0, per = 1
  for start in @starts {
    if start.owed() * per > mark * start.weight {
      mark = start.owed()
      per = start.weight
    }
  }

  @starts.clear()
  limit = min(min(@host.slice, @host.period) * @vcpus.size, end)
  for edit vcpu in @vcpus {
    if vcpu.may_run() and vcpu.away_until < end { vcpu.steal += end - vcpu.away_until }
    vcpu.debt = (vcpu.owed() - (mark * vcpu.weight).ceil_div(per)) * 1us
    vcpu.debt = max(vcpu.debt, if vcpu.used + vcpu.steal == @host.period { -limit } else { 0s })
  }
}

fn check_run(setup: Setup, report: Report, calls: [Call]) {
  var audit = Audit.new(setup), next = 0
  for number, usage in report.periods {
    expect number < setup.periods and audit.vcpus.any(vcpu => vcpu.parking is none)
    audit.begin_period(setup.guests, number)
    end = setup.host.period * (number + 1)
    while calls.get(next) is some(call) and call.slice.period == number {
      audit.check_offer(call, end)
      audit.record(call, end)
      next += 1
    }

    expect audit.first_chance() >= end
    audit.end_period(end)
    expect usage
      == audit.vcpus.map(vcpu => Usage { credit: vcpu.credit, used: vcpu.used, steal: vcpu.steal })
  }

  expect next == calls.size
  expect report.periods.size == setup.periods or audit.vcpus.all(vcpu => vcpu.parking is not none)
  expect report.length() == setup.host.period * report.periods.size
  expect report.cores == audit.busy
  expect report.vcpus.map(row => row.parking) == audit.vcpus.map(vcpu => vcpu.parking)
  for i, guest in setup.guests {
    row = report.vcpus[i]
    expect row.name == "guest {i}" and row.weight == guest.weight and row.cap == guest.cap
    expect report.total(i).used.micros() == report.periods.sum(usage => usage[i].used.micros())
    expect report.total(i).steal.micros() == report.periods.sum(usage => usage[i].steal.micros())
    expect report.total(i).credit.micros() == report.periods.sum(usage => usage[i].credit.micros())
  }
}

fn run_and_check(setup: Setup, take rng: random.Rng) {
  with Workload = Recording { rng } {
    report = vcpusched.run(setup.host, setup.periods, () => declare(setup.guests))
    check_run(setup, report, Workload.calls_made())
  }
}

fn check_drawn_host(seed: u32, policy: Policy) {
  var rng = random.new(Int(seed))
  setup = draw_setup(edit rng, policy)
  run_and_check(setup, rng)
}

// Each test gets a fixed amount of work, so one for both policies would try half as many hosts.
test "a realistic host keeps every rule under credit" (seed: u32) {
  check_drawn_host(seed, :credit)
}

test "a realistic host keeps every rule under fair" (seed: u32) { check_drawn_host(seed, :fair) }

test "a wide host and a long run keep every rule" {
  (cores, vcpus, periods) = each((64, 300, 2), (2, 24, 400))
  var rng = random.new(1), guests = List<Guest>()
  for _ in 0..vcpus { guests.push(draw_guest(edit rng)) }
  run_and_check(
    Setup { host: Host { cores, slice: 5ms, policy: each(Policy.all) }, periods, guests },
    rng,
  )
}
