// Runs virtual CPUs on simulated physical cores by weight, under a choice of policies.
//
// Time is simulated. It passes by what the work actions report, and not by how long they take.

pub module

must be proved

import runs
import tasks
import ./credits
import ./machine { Account, Ending, Machine, Micros, Turn, max_time }
import ./report

pub type Weight = credits.Weight
pub type Cap = credits.Cap
pub type Percent = credits.Percent
pub type Policy = machine.Policy
pub type Report = report.Report
pub type VcpuReport = report.VcpuReport
pub type Usage = report.Usage
pub type Parking = report.Parking
pub type Cause = report.Cause

pub type Count = Size where it >= 1
pub type Length = Duration where it > 0s

// The physical machine. `period` is the accounting period, and `slice` is the longest that a vCPU
// keeps a core before the scheduler chooses again.
pub data Host {
  cores: Count,
  period: Length = 30ms,
  slice: Length = 1ms,
  policy: Policy = :credit,
  // The least that an action is offered, unless the period or its vCPU's cap runs out sooner.
  shortest_slice: Length = 1us,
} where shortest_slice <= slice

pub data Vcpu {
  name: Text,
  weight: Weight,
  cap: Cap? = none,
  // Runs one slice. It may use ports and wait, and if it fails, the vCPU is parked.
  work: later fn(TimeSlice) -> Outcome fails Fault,
}

// What an action is offered: up to `length` on one core, from `start` after the run began.
pub data TimeSlice { period: Size, core: Size, start: Duration, length: Duration }

// What an action did with its slice. After `used`, the vCPU leaves its core, and isn't ready again
// for `wait`, as when it reads a disk. If both are 0, it's idle for the rest of the period.
pub data Outcome { used: Duration, wait: Duration = 0s }

// An action's failure.
pub data Fault { reason: Text }

pub type RunError = no_vcpus | too_long | canceled

RunError is Shown {
  fn text(self) -> Text {
    match self {
      :no_vcpus => "there are no vCPUs to run"
      :too_long => "the run has more core time than a Duration holds"
      :canceled => "the run was canceled, or passed its deadline"
    }
  }
}

// Runs the vCPUs that `declare` returns for `periods` accounting periods, or until the end of the
// period in which the last of them is parked. Their actions are called one at a time, in the order
// that their slices start. It fails with `:canceled` if its task is canceled or passes a deadline.
pub fn run(host: Host, periods: Count, declare: scope fn() -> List<Vcpu>) -> Report fails RunError
    uses tasks {
  claim if succeeds { is_sound(result, host, periods) }

  // It adds nothing of its own, so what's claimed of `run_vcpus` is true of this host's run.
  claim if succeeds { run_vcpus(host, periods) returned result }
  claim if fails problem { run_vcpus(host, periods) failed problem }

  // An action is only called for a turn, and only its answer gets a vCPU charged or parked.
  claim never uses call_action except [run_turn]
  claim never uses Machine.end_turn except [run_turn]

  runs.keeping(() => run_vcpus(host, periods, declare()))
}

// Splits `total` by weight, as a run splits each period's core time. Each share is rounded down to
// whole microseconds, and the earliest weights get one more each until none are left over.
pub fn split(weights: [Weight], total: Duration) -> List<Duration> {
  require not weights.is_empty(), total >= 0s

  claim result.size == weights.size and result.sum(share => share.micros()) == total.micros()
  claim every i, share in result {
    (share.micros() - 1) * weights.sum()
      <= total.micros() * weights[i]
      < (share.micros() + 1) * weights.sum()
  }

  claim credits.is_split(
    result.map(share => share.micros()),
    weights.map(weight => credits.Stake(weight)),
    total.micros(),
  )

  credits.split(weights.map(weight => credits.Stake(weight)), total.micros())
    .map(share => share * 1us)
}

// All that `run` claims of its report.
pub spec fn is_sound(report: Report, host: Host, periods: Int) -> Bool {
  report.period == host.period
    and report.cores.size == host.cores
    and keeps_the_books(report, host)
    and shares_by_weight(report, host)
    and uses_only_real_time(report)
    and is_complete(report, periods)
}

// In every period the credits add up to the cores' time, and each vCPU stays within its cap.
pub spec fn keeps_the_books(report: Report, host: Host) -> Bool {
  caps = report.vcpus.map(vcpu => vcpu.cap)
  every usage in report.periods {
    is_sound_period(usage, caps, host.cores, host.period.micros())
  }
}

// Each period's credits are the cores' time, split by weight among the vCPUs that hadn't been
// parked in an earlier period.
pub spec fn shares_by_weight(report: Report, host: Host) -> Bool {
  every number, usage in report.periods {
    credits.is_split(
      credits_in(usage),
      stakes_in(number, report.vcpus),
      host.cores * host.period.micros(),
    )
  }
}

spec fn credits_in(usage: [Usage]) -> [Int] { usage.map(each => each.credit.micros()) }

spec fn stakes_in(period: Int, rows: [VcpuReport]) -> [credits.Stake] {
  rows.map(row => if is_parked_before(period, row) {
    credits.Stake(0)
  } else {
    credits.Stake(row.weight)
  })
}

spec fn is_parked_before(period: Int, row: VcpuReport) -> Bool {
  row.parking is some(parking) and parking.period < period
}

// A vCPU's used time and steal add up to no more than the period, and to nothing in a period after
// it's parked.
pub spec fn uses_only_real_time(report: Report) -> Bool {
  every number, usage in report.periods {
    is_possible_usage(usage, stakes_in(number, report.vcpus), report.period.micros())
  }
}

spec fn is_possible_usage(usage: [Usage], stakes: [credits.Stake], period: Int) -> Bool {
  opaque

  usage.size == stakes.size and every i, each in usage {
    each.used >= 0s
      and each.steal >= 0s
      and each.used.micros() + each.steal.micros() <= if stakes[i] == 0 { 0 } else { period }
  }
}

// No period is added, and none is left out unless every vCPU was parked before it.
pub spec fn is_complete(report: Report, periods: Int) -> Bool {
  count = report.periods.size
  count == periods or (count < periods and report.vcpus.all(vcpu => is_parked_before(count, vcpu)))
}

// Each time in the report is the sum of the turns that were charged to that vCPU in that period, or
// to that core.
spec fn adds_up(report: Report, turns: [Turn]) -> Bool {
  period = report.period.micros()
  (every p, usage in report.periods {
    is_usage_between(usage, p * period, (p + 1) * period, turns)
  })
    and (every turn in turns { turn.start < report.periods.size * period })
    and every core, busy in report.cores { busy.micros() == machine.core_time(turns, core) }
}

spec fn is_usage_between(usage: [Usage], from: Int, to: Int, turns: [Turn]) -> Bool {
  opaque

  every vcpu, each in usage {
    each.used.micros() == machine.vcpu_time(turns, vcpu, from, to)
  }
}

// `later` is `turns`, followed by turns that start no sooner than `time`.
spec fn continues_from(time: Int, turns: [Turn], later: [Turn]) -> Bool {
  turns.is_prefix_of(later) and every turn in later[turns.size..] { turn.start >= time }
}

// Later turns don't change the usage of a period that's over.
proof fn past_usage_stands(usage: [Usage], from: Int, to: Int, turns: [Turn], later: [Turn]) {
  require is_usage_between(usage, from, to, turns), continues_from(to, turns, later)

  claim is_usage_between(usage, from, to, later)
}

// The rows have the names, weights and caps that were declared, in the same order.
spec fn lists_vcpus(rows: [VcpuReport], vcpus: [Vcpu]) -> Bool {
  rows.size == vcpus.size and every i, row in rows {
    row.name == vcpus[i].name and row.weight == vcpus[i].weight and row.cap == vcpus[i].cap
  }
}

// The scheduler goes by the host and the vCPUs as they were declared.
spec fn is_set_up_for(state: Machine, host: Host, vcpus: [Vcpu]) -> Bool {
  state.cores.size == host.cores
    and state.period == host.period.micros()
    and state.slice == host.slice.micros()
    and state.shortest_slice == host.shortest_slice.micros()
    and state.policy == host.policy
    and state.accounts.size == vcpus.size
    and every i, account in state.accounts {
      account.weight == vcpus[i].weight and account.cap == vcpus[i].cap
    }
}

// A vCPU is reported as parked exactly if it is, and in one of the `periods` that have begun.
spec fn reports_parkings(rows: [VcpuReport], state: Machine, periods: Int) -> Bool {
  rows.size == state.accounts.size and every i, row in rows {
    if state.accounts[i].is_parked { is_parked_before(periods, row) } else { row.parking is none }
  }
}

// Each turn that parked its vCPU is in that vCPU's row, with when and why.
spec fn reports_causes(rows: [VcpuReport]) -> Bool {
  every run_turn(_, _, turn, period) returned ending {
    if ending is some(cause) {
      turn.vcpu < rows.size
        and rows[turn.vcpu].parking == Parking { period, at: turn.start * 1us, cause }
    }
  }
}

spec fn reports_usage(periods: [List<Usage>]) -> Bool {
  periods.size == period_usage.calls.size
    and every p, call in period_usage.calls { call.result == periods[p] }
}

spec fn keeps_parkings(before: [VcpuReport], rows: [VcpuReport]) -> Bool {
  rows.size == before.size
    and every i, row in before { row.parking is none or rows[i].parking == row.parking }
}

spec fn is_sound_period(usage: [Usage], caps: [Cap?], cores: Int, period: Int) -> Bool {
  opaque

  usage.size == caps.size
    and usage.sum(each => each.credit.micros()) == cores * period
    and every i, cap in caps { machine.fits_cap(usage[i].used.micros(), cap, period) }
}

fn run_vcpus(host: Host, periods: Count, vcpus: [Vcpu]) -> Report fails RunError {
  claim if succeeds {
    lists_vcpus(result.vcpus, vcpus) and is_sound(result, host, periods)
  }

  claim run_periods.calls.size <= 1
  claim if succeeds { run_periods(_, host, periods) returned result }

  // It refuses no run that it could make.
  claim (fails :no_vcpus) == vcpus.is_empty()
  claim (fails :too_long)
    == (not vcpus.is_empty() and host.cores * periods * host.period.micros() > max_time)
  claim if fails :canceled { stop_if_canceled failed _ }

  if vcpus.is_empty() { fail :no_vcpus }
  period = host.period.micros()
  if host.cores > max_time / period / periods { fail :too_long }
  prove host.cores * periods * period <= max_time

  accounts = vcpus.map(vcpu => Account { weight: vcpu.weight, cap: vcpu.cap })
  slice = host.slice.micros()
  shortest_slice = host.shortest_slice.micros()
  var state = Machine.new(host.cores, period, slice, shortest_slice, host.policy, accounts)
  run_periods(edit state, host, periods, vcpus)
}

fn run_periods(edit state: Machine, host: Host, periods: Count, vcpus: [Vcpu]) -> Report
    fails RunError {
  proved require is_set_up_for(state, host, vcpus), periods * state.period <= max_time
  proved require state.period_end == 0, state.is_period_over()
  proved require state.accounts.all(account => not account.is_parked and account.ready_at == 0)
  proved require state.mark.time == 0, state.accounts.all(account => account.debt == 0)
  proved require state.rested.is_empty()

  claim if succeeds {
    lists_vcpus(result.vcpus, vcpus) and is_sound(result, host, periods)
  }

  claim if succeeds { adds_up(result, state.history) }

  // Each period's figures, with its steal, are reported as the scheduler left them.
  claim if succeeds { reports_usage(result.periods) }

  // The report shows every parking as it happened, and no others.
  claim if succeeds { reports_parkings(result.vcpus, state, result.periods.size) }
  claim if succeeds { reports_causes(result.vcpus) }

  claim succeeds or fails :canceled
  claim succeeds or stop_if_canceled failed _

  spec caps = vcpus.map(vcpu => vcpu.cap)
  spec period = host.period.micros()
  var rows = vcpus.map(vcpu => VcpuReport { name: vcpu.name, weight: vcpu.weight, cap: vcpu.cap })
  var usage = List<List<Usage>>()
  for number in 0..periods {
    invariant state.period_end == number * period and usage.size == number
    invariant state.is_period_over() and reports_parkings(rows, state, number)
    invariant is_set_up_for(state, host, vcpus) and lists_vcpus(rows, vcpus)

    // Without this step and those below, the search is long and unsteady.
    invariant reports_causes(rows) and reports_usage(usage)

    // What was reported of earlier periods stays true as vCPUs are parked and turns are charged.
    invariant every p, earlier in usage {
      credits.is_split(credits_in(earlier), stakes_in(p, rows), host.cores * period)
    }

    // So do the limits on each period's figures.
    invariant every p, earlier in usage { is_possible_usage(earlier, stakes_in(p, rows), period) }

    // And so do the caps, and the sum of each period's credits.
    invariant every earlier in usage { is_sound_period(earlier, caps, host.cores, period) }
    invariant every p, earlier in usage {
      is_usage_between(earlier, p * period, (p + 1) * period, state.history)
    }

    if state.is_all_parked() { break }
    stop_if_canceled()
    spec earlier_turns = state.history
    prove state.stakes() == stakes_in(number, rows)
    run_period(edit state, edit rows, vcpus, number)

    // Without this step, the search for what period_usage requires is long and unsteady.
    prove state.period_end > 0 and state.is_period_over()
    prove state.caps() == caps and state.period_end == (number + 1) * period
    prove every p, earlier in usage {
      is_usage_between(earlier, p * period, (p + 1) * period, state.history)
    } by {
      past_usage_stands(earlier, p * period, (p + 1) * period, earlier_turns, state.history)
    }

    usage.push(period_usage(state))
  }

  cores = state.cores.map(core => core.busy * 1us)
  Report { period: host.period, vcpus: rows, periods: usage, cores }
}

fn run_period(edit state: Machine, edit rows: [VcpuReport], vcpus: [Vcpu], number: Size) {
  proved require state.period_end + state.period <= max_time, not state.is_all_parked()
  proved require reports_parkings(rows, state, number), state.is_period_over()
  proved require lists_vcpus(rows, vcpus), state.period_end == number * state.period

  claim reports_parkings(rows, state, number + 1) and lists_vcpus(rows, vcpus)
  claim every p in 0..=number { stakes_in(p, rows) == stakes_in(p, old rows) }
  claim credits.is_split(state.credit_list(), (old state).stakes(), state.cores.size * state.period)
  claim if succeeds { state.is_period_over() }
  claim succeeds or fails :canceled
  claim succeeds or stop_if_canceled failed _

  claim every i, account in state.accounts {
    account.used + account.steal == 0 or not old state.accounts[i].is_parked
  }

  claim continues_from(old state.period_end, old state.history, state.history)
  claim state.has_settings_of(old state) and state.period_end == old state.period_end + state.period

  // The report says when and why a vCPU was parked, and never changes that afterward.
  claim before run_turn(_, _, _, period) { period == number }
  claim reports_causes(rows) and keeps_parkings(old rows, rows)

  // No answers from the actions can keep a period going for ever.
  claim run_turn.calls.size <= vcpus.size * old state.period

  state.advance_period()
  while state.next_turn() is some(turn) {
    invariant run_turn.calls.size + state.time_to_go() <= vcpus.size * state.period
    invariant reports_parkings(rows, state, number + 1) and state.has_settings_of(old state)

    // A parked vCPU gets no turn, so it uses nothing.
    invariant every i, before in old state.accounts {
      if before.is_parked {
        state.accounts[i].is_parked and state.accounts[i].used + state.accounts[i].steal == 0
      }
    }

    // Nor is its parking written over. Without these two steps, the search is long.
    invariant reports_causes(rows) and keeps_parkings(old rows, rows)

    if run_turn(edit state, vcpus, turn, number) is some(cause) {
      rows[turn.vcpu].parking = Parking { period: number, at: turn.start * 1us, cause }
    }

    stop_if_canceled()
  }
}

// A cancel makes the actions' waits fail, so carrying on would report healthy vCPUs as parked.
fn stop_if_canceled() {
  claim succeeds or fails :canceled

  if not tasks.yield_now() { fail RunError.canceled }
}

fn period_usage(state: Machine) -> List<Usage> {
  proved require state.period_end > 0, state.is_period_over()

  claim is_sound_period(result, state.caps(), state.cores.size, state.period)
  claim credits_in(result) == state.credit_list()
  claim every i, each in result { each.used.micros() == state.accounts[i].used }
  claim every i, each in result { each.steal.micros() == state.steal_at_end(state.accounts[i]) }
  claim every each in result { each.used.micros() + each.steal.micros() <= state.period }
  claim is_usage_between(result, state.period_end - state.period, state.period_end, state.history)

  List.filled_by(state.accounts.size, vcpu => Usage {
    credit: state.accounts[vcpu].credit * 1us,
    used: state.accounts[vcpu].used * 1us,
    steal: state.steal(vcpu) * 1us,
  })
}

// An offer is at least the shortest slice, unless it runs to the period's end, or a microsecond
// more would break the vCPU's cap.
spec fn is_long_enough(offer: TimeSlice, vcpu: Size, state: Machine) -> Bool {
  account = state.accounts.get(vcpu) else return false
  length = offer.length.micros()
  length >= state.shortest_slice
    or offer.start.micros() + length == state.period_end
    or not machine.fits_cap(account.used + length + 1, account.cap, state.period)
}

// Calls a vCPU's action and charges it. If that parks the vCPU, it returns why.
fn run_turn(edit state: Machine, vcpus: [Vcpu], turn: Turn, period: Size) -> Cause? {
  proved require state.is_next(turn)

  claim state.has_settings_of(old state) and state.period_end == old state.period_end
  claim state.credit_list() == (old state).credit_list()
  claim every i, account in state.accounts {
    i == turn.vcpu
      or (account.used == old state.accounts[i].used
        and account.steal == old state.accounts[i].steal)
  }

  claim state.time_to_go() < (old state).time_to_go()
  claim continues_from(turn.start, old state.history, state.history)
  claim every i, account in state.accounts {
    account.is_parked
      == if i == turn.vcpu { result is not none } else { old state.accounts[i].is_parked }
  }

  // The chosen vCPU's action is called once, and is offered the turn as it was chosen.
  claim call_action.calls.size == 1
  claim before call_action(_, vcpu, offer) {
    vcpu == turn.vcpu
      and offer.period == period
      and offer.core == turn.core
      and offer.start.micros() == turn.start
      and offer.length.micros() == turn.length
  }

  claim before call_action(_, vcpu, offer) { is_long_enough(offer, vcpu, old state) }

  claim every call_action(_, _, _) failed fault {
    result == :failed(fault.reason) and state.has_ended_turn(old state, turn, 0, 0, true)
  }

  claim every call_action(_, _, _) returned outcome {
    spec used = outcome.used.micros()
    spec wait = outcome.wait.micros()
    if used < 0 or wait < 0 {
      result == :negative_time(min(outcome.used, outcome.wait))
        and state.has_ended_turn(old state, turn, 0, 0, true)
    } else if used > turn.length {
      result == :overran(outcome.used)
        and state.has_ended_turn(old state, turn, turn.length, 0, true)
    } else {
      result is none and state.has_ended_turn(old state, turn, used, wait, false)
    }
  }

  slice = TimeSlice { period, core: turn.core, start: turn.start * 1us, length: turn.length * 1us }
  outcome = call_action(vcpus, turn.vcpu, slice) catch fault {
    state.end_turn(turn, Ending { parks: true })
    return :failed(fault.reason)
  }

  lower_time = min(outcome.used, outcome.wait)
  if lower_time < 0s {
    state.end_turn(turn, Ending { parks: true })
    return :negative_time(lower_time)
  }

  if outcome.used > slice.length {
    // The core is taken back when the slice ends, or the cap could be broken.
    state.end_turn(turn, Ending { used: turn.length, parks: true })
    return :overran(outcome.used)
  }

  state.end_turn(turn, Ending { used: outcome.used.micros(), wait: outcome.wait.micros() })
  none
}

// A claim can't name the call of a stored action, so every call goes through here.
fn call_action(vcpus: [Vcpu], vcpu: Size, slice: TimeSlice) -> Outcome fails Fault {
  vcpus[vcpu].work(slice)
}
