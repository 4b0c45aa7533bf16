// Compares the scheduler with a slow model that steps through a run one microsecond at a time.

import vcpusched { Cap, Fault, Host, Outcome, Policy, Report, TimeSlice, Usage, Vcpu }

type Small = Int where 1 <= it <= 12
type Few = Int where 1 <= it <= 4
type Sevenths = Int where 0 <= it <= 7

// What a guest does with a slice. Its script repeats.
type Step = busy | brief(Few) | read(Few, Small) | sleep(Small) | idle | overrun | crash
type Script = List<Step> where 1 <= it.size <= 6

data Guest { weight: Small, cap: Sevenths?, script: Script }

type Guests = List<Guest> where 1 <= it.size <= 6

data Setup {
  cores: Few,
  period: Small,
  slice: Few,
  shortest_slice: Few,
  periods: Small,
  policy: Policy,
  guests: Guests,
} where shortest_slice <= slice

data Call { vcpu: Int, core: Int, start: Int, length: Int, used: Int }

// The time that a step reports and the wait after it, or none if it fails.
fn answer(step: Step, length: Int) -> (Int, Int)? {
  match step {
    :busy => (length, 0)
    :brief(time) => (min(time, length), 0)
    :read(time, wait) => (min(time, length), wait)
    :sleep(wait) => (0, wait)
    :idle => (0, 0)
    :overrun => (length + 1, 0)
    :crash => none
  }
}

fn next_step(guest: Guest, vcpu: Int, calls: [Call]) -> Step {
  guest.script[calls.count(call => call.vcpu == vcpu) % guest.script.size]
}

shared port Recorder = Recording { add, so_far }

type Recording { seen: List<Call> = [] }

fn Recording.add(edit self, call: Call) { @seen.push(call) }
fn Recording.so_far(self) -> List<Call> { @seen }

fn act(slice: TimeSlice, guest: Guest, vcpu: Int) -> Outcome fails Fault {
  length = slice.length.micros()
  reply = answer(next_step(guest, vcpu, Recorder.so_far()), length)
  used = if reply is some((time, _)) { min(time, length) } else { 0 }
  Recorder.add(Call { vcpu, core: slice.core, start: slice.start.micros(), length, used })

  (time, wait) = reply else fail Fault { reason: "crashed" }
  Outcome { used: time * 1us, wait: wait * 1us }
}

fn declare(guests: [Guest]) -> List<Vcpu> {
  var vcpus = List<Vcpu>()
  for i, guest in guests {
    cap = guest.cap.map(numerator => Cap { numerator, denominator: 7 })
    vcpus.push(Vcpu { name: "{i}", weight: guest.weight, cap, work: slice => act(slice, guest, i) })
  }

  vcpus
}

fn run_for_real(setup: Setup) -> (Report, List<Call>) {
  host = Host {
    cores: setup.cores,
    period: setup.period * 1us,
    slice: setup.slice * 1us,
    policy: setup.policy,
    shortest_slice: setup.shortest_slice * 1us,
  }

  with Recorder = Recording {} {
    report = vcpusched.run(host, setup.periods, () => declare(setup.guests))
    (report, Recorder.so_far())
  }
}

data ModelVcpu {
  credit: Int = 0,
  used: Int = 0,
  steal: Int = 0,
  // How much of the steal came since its last slice.
  stretch: Int = 0,
  debt: Int = 0,
  away_until: Int = 0,
  parked_at: Int? = none,
}

// Every Small weight divides this, so a level times this is a whole number.
const scale = 27_720

data Model {
  vcpus: List<ModelVcpu>,
  mark: Int = 0,
  calls: List<Call> = [],
  periods: List<List<Usage>> = [],
}

fn run_model(setup: Setup) -> Model {
  var model = Model { vcpus: List.filled(setup.guests.size, ModelVcpu {}) }
  for number in 0..setup.periods {
    if model.vcpus.all(vcpu => vcpu.parked_at is not none) { break }
    model.hand_out(setup)
    end = (number + 1) * setup.period
    for now in number * setup.period..end {
      for core in 0..setup.cores {
        while model.is_free(core, now) and model.choose(setup, now) is some(vcpu) {
          model.dispatch(setup, vcpu, core, now, end)
        }
      }

      model.count_steal(setup, now)
    }

    model.periods.push(model.vcpus.map(vcpu => Usage {
      credit: vcpu.credit * 1us,
      used: vcpu.used * 1us,
      steal: vcpu.steal * 1us,
    }))

    model.settle_debts(setup, end)
  }

  model
}

fn Model.hand_out(edit self, setup: Setup) {
  var live = List<Int>()
  for i in 0..@vcpus.size {
    @vcpus[i].credit = 0
    @vcpus[i].used = 0
    @vcpus[i].steal = 0
    @vcpus[i].stretch = 0
    if @vcpus[i].parked_at is none { live.push(i) }
  }

  total = setup.cores * setup.period
  whole = live.sum(i => setup.guests[i].weight)
  for i in live { @vcpus[i].credit = total * setup.guests[i].weight / whole }
  for i in live {
    if @vcpus.sum(vcpu => vcpu.credit) < total { @vcpus[i].credit += 1 }
  }
}

fn Model.level(self, setup: Setup, index: Int) -> Int {
  (@vcpus[index].debt + @vcpus[index].used) * scale / setup.guests[index].weight
}

fn Model.settle_debts(edit self, setup: Setup, end: Int) {
  limit = min(setup.guests.size * min(setup.slice, setup.period), end)
  for i, edit vcpu in @vcpus {
    owed = (vcpu.debt + vcpu.used) * scale - @mark * setup.guests[i].weight
    vcpu.debt =
      max(owed.floor_div(scale), if vcpu.used + vcpu.steal == setup.period { -limit } else { 0 })
  }

  @mark = 0
}

fn Model.is_free(self, core: Int, now: Int) -> Bool {
  @calls.all(call => call.core != core or call.start + call.used <= now)
}

fn limit_of(setup: Setup, vcpu: Int) -> Int { setup.period * (setup.guests[vcpu].cap else 7) / 7 }

fn Model.is_ready(self, setup: Setup, index: Int, now: Int) -> Bool {
  vcpu = @vcpus[index]
  vcpu.parked_at is none and vcpu.away_until <= now and vcpu.used < limit_of(setup, index)
}

// Whoever is still ready once the cores are taken loses this microsecond.
fn Model.count_steal(edit self, setup: Setup, now: Int) {
  for i in 0..@vcpus.size {
    if @is_ready(setup, i, now) {
      @vcpus[i].steal += 1
      @vcpus[i].stretch += 1
    }
  }
}

fn Model.choose(self, setup: Setup, now: Int) -> Int? {
  var ready = List<(Int, Int)>()
  for i, vcpu in @vcpus {
    if @is_ready(setup, i, now) {
      ready.push(
        (if setup.policy is :fair { @level(setup, i) } else { vcpu.used - vcpu.credit }, i)
      )
    }
  }

  ready.sort()
  ready.first()?.1
}

fn Model.dispatch(edit self, setup: Setup, index: Int, core: Int, now: Int, end: Int) {
  @mark = max(@mark, @level(setup, index))
  edit vcpu = @vcpus[index]
  stops_at_credit = setup.policy is :credit and vcpu.used < vcpu.credit
  var length = 1
  while length < setup.slice
      and now + length < end
      and vcpu.used + length < limit_of(setup, index)
      and (not stops_at_credit
        or vcpu.used + length < vcpu.credit
        or length < setup.shortest_slice) {
    length += 1
  }

  step = next_step(setup.guests[index], index, @calls)
  (time, wait) = answer(step, length) else (0, 0)
  used = min(time, length)
  vcpu.used += used
  if step is :idle { vcpu.steal -= vcpu.stretch }
  vcpu.stretch = 0
  vcpu.away_until = if step is :idle { end } else { now + used + wait }
  if step is :crash | :overrun { vcpu.parked_at = now }
  @calls.push(Call { vcpu: index, core, start: now, length, used })
}

test "a run offers the model's slices, and reports the model's figures" (setup: Setup) {
  (report, calls) = run_for_real(setup)
  model = run_model(setup)
  expect calls == model.calls
  expect report.periods == model.periods
  expect report.vcpus.map(vcpu => vcpu.parking.map(parking => parking.at.micros()))
    == model.vcpus.map(vcpu => vcpu.parked_at)

  for core, busy in report.cores {
    expect busy.micros() == calls.sum(call => if call.core == core { call.used } else { 0 })
  }
}

// This looks only at what the actions saw, so it doesn't share a mistake with the model.
test "no action sees its vCPU or its core in use twice, or more than its cap" (setup: Setup) {
  (_, calls) = run_for_real(setup)
  for i, call in calls {
    period = call.start / setup.period
    expect call.start + call.length <= (period + 1) * setup.period

    var used = 0
    for earlier in calls[..i] {
      if earlier.vcpu == call.vcpu or earlier.core == call.core {
        expect earlier.start + earlier.used <= call.start
      }

      if earlier.vcpu == call.vcpu and earlier.start / setup.period == period {
        used += earlier.used
      }
    }

    if setup.guests[call.vcpu].cap is some(sevenths) {
      expect (used + call.length) * 7 <= setup.period * sevenths
    }
  }
}

// Nor does this.
test "an action is offered the shortest slice, or all that's left of its period or cap" (
  setup: Setup,
) {
  (_, calls) = run_for_real(setup)
  for i, call in calls {
    period = call.start / setup.period
    used = calls[..i]
      .filter(earlier => earlier.vcpu == call.vcpu and earlier.start / setup.period == period)
      .sum(earlier => earlier.used)
    expect call.length >= setup.shortest_slice
      or call.start + call.length == (period + 1) * setup.period
      or (setup.guests[call.vcpu].cap is some(sevenths)
        and (used + call.length + 1) * 7 > setup.period * sevenths)
  }
}

test "under fair, the shortest slice changes nothing" (setup: Setup) {
  (report, calls) = run_for_real(Setup { ..setup, policy: :fair })
  expect (report, calls) == run_for_real(Setup { ..setup, policy: :fair, shortest_slice: 1 })
}

// This doesn't use the model either.
test "steal fits in the time that a vCPU didn't run and every core did" (setup: Setup) {
  (report, calls) = run_for_real(setup)
  for number, usage in report.periods {
    for vcpu, each in usage {
      var crowded_out = 0us
      for now in number * setup.period..(number + 1) * setup.period {
        running = calls.filter(call => call.start <= now < call.start + call.used)
        if running.size == setup.cores and running.all(call => call.vcpu != vcpu) {
          crowded_out += 1us
        }
      }

      expect 0s <= each.steal <= crowded_out
      expect each.used + each.steal <= report.period
    }
  }
}

// The others may do anything, and are declared before and between the two.
test "under fair on one core, neither of two busy vCPUs gets far ahead of the other" (
  setup: Setup,
  weights: (Small, Small),
) {
  first = Guest { weight: weights.0, cap: none, script: [:busy] }
  last = Guest { weight: weights.1, cap: none, script: [:busy] }
  others = setup.guests.first_items(4)
  half = others.size / 2
  guests = others[..half] + [first] + others[half..] + [last]
  (report, _) = run_for_real(Setup { ..setup, cores: 1, policy: :fair, guests })

  var a = 0, b = 0
  for number, usage in report.periods {
    a += usage[half].used.micros()
    b += usage[guests.size - 1].used.micros()
    lead = setup.slice + number + 1
    expect (a - lead) * last.weight <= b * first.weight
    expect (b - lead) * first.weight <= a * last.weight
  }
}
