// A run, from the whole of it down to one turn. This code calls the actions and fills in the
// report, and machine.stet makes the decisions. The claims' terms are in rules/running.stet.

part of vcpusched

fn run_vcpus(host: Host, periods: Count, vcpus: [Vcpu]) -> Report fails RunError {
  claim if succeeds {
    lists_vcpus(result.vcpus, vcpus) and is_sound(result, host, periods)
  }

  claim run_periods.calls.size <= 1
  claim if succeeds { run_periods(_, host, periods) returned result }

  // It refuses no run that it could make.
  claim (fails :no_vcpus) == vcpus.is_empty()
  claim (fails :too_long)
    == (not vcpus.is_empty() and host.cores * periods * host.period.micros() > max_time)
  claim if fails :canceled { stop_if_canceled failed _ }

  if vcpus.is_empty() { fail :no_vcpus }
  period = host.period.micros()
  if host.cores > max_time / period / periods { fail :too_long }
  prove host.cores * periods * period <= max_time

  accounts = vcpus.map(vcpu => Account { weight: vcpu.weight, cap: vcpu.cap })
  slice = host.slice.micros()
  shortest_slice = host.shortest_slice.micros()
  var state = Machine.new(host.cores, period, slice, shortest_slice, host.policy, accounts)
  run_periods(edit state, host, periods, vcpus)
}

fn run_periods(edit state: Machine, host: Host, periods: Count, vcpus: [Vcpu]) -> Report
    fails RunError {
  proved require is_set_up_for(state, host, vcpus), periods * state.period <= max_time
  proved require state.period_end == 0, state.is_period_over()
  proved require state.accounts.all(account => not account.is_parked and account.ready_at == 0)
  proved require state.mark.time == 0, state.accounts.all(account => account.debt == 0)
  proved require state.rested.is_empty()

  claim if succeeds {
    lists_vcpus(result.vcpus, vcpus) and is_sound(result, host, periods)
  }

  claim if succeeds { adds_up(result, state.history) }

  // Each period's figures, with its steal, are reported as the scheduler left them.
  claim if succeeds { reports_usage(result.periods) }

  // The report shows every parking as it happened, and no others.
  claim if succeeds { reports_parkings(result.vcpus, state, result.periods.size) }
  claim if succeeds { reports_causes(result.vcpus) }

  claim succeeds or fails :canceled
  claim succeeds or stop_if_canceled failed _

  spec caps = vcpus.map(vcpu => vcpu.cap)
  spec period = host.period.micros()
  var rows = vcpus.map(vcpu => VcpuReport { name: vcpu.name, weight: vcpu.weight, cap: vcpu.cap })
  var usage = List<List<Usage>>()
  for number in 0..periods {
    invariant state.period_end == number * period and usage.size == number
    invariant state.is_period_over() and reports_parkings(rows, state, number)
    invariant is_set_up_for(state, host, vcpus) and lists_vcpus(rows, vcpus)

    // Without this step and those below, the search is long and unsteady.
    invariant reports_causes(rows) and reports_usage(usage)

    // What was reported of earlier periods stays true as vCPUs are parked and turns are charged.
    invariant every p, earlier in usage {
      credits.is_split(credits_in(earlier), stakes_in(p, rows), host.cores * period)
    }

    // So do the limits on each period's figures.
    invariant every p, earlier in usage { is_possible_usage(earlier, stakes_in(p, rows), period) }

    // And so do the caps, and the sum of each period's credits.
    invariant every earlier in usage {
      is_within_caps(earlier, caps, period) and has_total_credit(earlier, host.cores * period)
    }

    invariant every p, earlier in usage {
      is_usage_between(earlier, p * period, (p + 1) * period, state.history)
    }

    if state.is_all_parked() { break }
    stop_if_canceled()
    spec earlier_turns = state.history
    prove state.stakes() == stakes_in(number, rows)
    run_period(edit state, edit rows, vcpus, number)

    // Without this step, the search for what period_usage requires is long and unsteady.
    prove state.period_end > 0 and state.is_period_over()
    prove state.caps() == caps and state.period_end == (number + 1) * period
    prove every p, earlier in usage {
      is_usage_between(earlier, p * period, (p + 1) * period, state.history)
    } by {
      past_usage_stands(earlier, p * period, (p + 1) * period, earlier_turns, state.history)
    }

    usage.push(period_usage(state))
  }

  cores = state.cores.map(core => core.busy * 1us)
  Report { period: host.period, vcpus: rows, periods: usage, cores }
}

fn run_period(edit state: Machine, edit rows: [VcpuReport], vcpus: [Vcpu], number: Size) {
  proved require state.period_end + state.period <= max_time, not state.is_all_parked()
  proved require reports_parkings(rows, state, number), state.is_period_over()
  proved require lists_vcpus(rows, vcpus), state.period_end == number * state.period

  claim reports_parkings(rows, state, number + 1) and lists_vcpus(rows, vcpus)
  claim every p in 0..=number { stakes_in(p, rows) == stakes_in(p, old rows) }
  claim credits.is_split(state.credit_list(), (old state).stakes(), state.cores.size * state.period)
  claim if succeeds { state.is_period_over() }
  claim succeeds or fails :canceled
  claim succeeds or stop_if_canceled failed _

  claim every i, account in state.accounts {
    account.used + account.steal == 0 or not old state.accounts[i].is_parked
  }

  claim continues_from(old state.period_end, old state.history, state.history)
  claim state.has_settings_of(old state) and state.period_end == old state.period_end + state.period

  // The report says when and why a vCPU was parked, and never changes that afterward.
  claim before run_turn(_, _, _, period) { period == number }
  claim reports_causes(rows) and keeps_parkings(old rows, rows)

  // No answers from the actions can keep a period going for ever.
  claim run_turn.calls.size <= vcpus.size * old state.period

  state.advance_period()
  while state.next_turn() is some(turn) {
    invariant run_turn.calls.size + state.time_to_go() <= vcpus.size * state.period
    invariant reports_parkings(rows, state, number + 1) and state.has_settings_of(old state)

    // A parked vCPU gets no turn, so it uses nothing.
    invariant every i, before in old state.accounts {
      if before.is_parked {
        state.accounts[i].is_parked and state.accounts[i].used + state.accounts[i].steal == 0
      }
    }

    // Nor is its parking written over. Without these two steps, the search is long.
    invariant reports_causes(rows) and keeps_parkings(old rows, rows)

    // Without this step, the search for the claim on the history is long.
    invariant continues_from(old state.period_end, old state.history, state.history)
    invariant state.period_end == old state.period_end + state.period

    prove turn.start >= old state.period_end
    if run_turn(edit state, vcpus, turn, number) is some(cause) {
      rows[turn.vcpu].parking = Parking { period: number, at: turn.start * 1us, cause }
    }

    stop_if_canceled()
  }
}

// Calls a vCPU's action and charges it. If that parks the vCPU, it returns why.
fn run_turn(edit state: Machine, vcpus: [Vcpu], turn: Turn, period: Size) -> Cause? {
  proved require state.is_next(turn)

  claim state.has_settings_of(old state) and state.period_end == old state.period_end
  claim state.credit_list() == (old state).credit_list()
  claim every i, account in state.accounts {
    i == turn.vcpu
      or (account.used == old state.accounts[i].used
        and account.steal == old state.accounts[i].steal)
  }

  claim state.time_to_go() < (old state).time_to_go()
  claim continues_from(turn.start, old state.history, state.history)
  claim every i, account in state.accounts {
    account.is_parked
      == if i == turn.vcpu { result is not none } else { old state.accounts[i].is_parked }
  }

  // The chosen vCPU's action is called once, and is offered the turn as it was chosen.
  claim call_action.calls.size == 1
  claim before call_action(_, vcpu, offer) {
    vcpu == turn.vcpu
      and offer.period == period
      and offer.core == turn.core
      and offer.start.micros() == turn.start
      and offer.length.micros() == turn.length
  }

  claim before call_action(_, vcpu, offer) { is_long_enough(offer, vcpu, old state) }

  claim every call_action(_, _, _) failed fault {
    result == :failed(fault.reason) and state.has_ended_turn(old state, turn, 0, 0, true)
  }

  claim every call_action(_, _, _) returned outcome {
    spec used = outcome.used.micros()
    spec wait = outcome.wait.micros()
    if used < 0 or wait < 0 {
      result == :negative_time(min(outcome.used, outcome.wait))
        and state.has_ended_turn(old state, turn, 0, 0, true)
    } else if used > turn.length {
      result == :overran(outcome.used)
        and state.has_ended_turn(old state, turn, turn.length, 0, true)
    } else {
      result is none and state.has_ended_turn(old state, turn, used, wait, false)
    }
  }

  slice = TimeSlice { period, core: turn.core, start: turn.start * 1us, length: turn.length * 1us }
  outcome = call_action(vcpus, turn.vcpu, slice) catch fault {
    state.end_turn(turn, Ending { parks: true })
    return :failed(fault.reason)
  }

  lower_time = min(outcome.used, outcome.wait)
  if lower_time < 0s {
    state.end_turn(turn, Ending { parks: true })
    return :negative_time(lower_time)
  }

  if outcome.used > slice.length {
    // The core is taken back when the slice ends, or the cap could be broken.
    state.end_turn(turn, Ending { used: turn.length, parks: true })
    return :overran(outcome.used)
  }

  state.end_turn(turn, Ending { used: outcome.used.micros(), wait: outcome.wait.micros() })
  none
}

// A claim can't name the call of a stored action, so every call goes through here.
fn call_action(vcpus: [Vcpu], vcpu: Size, slice: TimeSlice) -> Outcome fails Fault {
  vcpus[vcpu].work(slice)
}

fn period_usage(state: Machine) -> List<Usage> {
  proved require state.period_end > 0, state.is_period_over()

  claim is_within_caps(result, state.caps(), state.period)
  claim has_total_credit(result, state.cores.size * state.period)
  claim credits_in(result) == state.credit_list()
  claim every i, each in result { each.used.micros() == state.accounts[i].used }
  claim every i, each in result { each.steal.micros() == state.steal_at_end(state.accounts[i]) }
  claim every each in result { each.used.micros() + each.steal.micros() <= state.period }
  claim is_usage_between(result, state.period_end - state.period, state.period_end, state.history)

  List.filled_by(state.accounts.size, vcpu => Usage {
    credit: state.accounts[vcpu].credit * 1us,
    used: state.accounts[vcpu].used * 1us,
    steal: state.steal(vcpu) * 1us,
  })
}

// A cancel makes the actions' waits fail, so carrying on would report healthy vCPUs as parked.
fn stop_if_canceled() {
  claim succeeds or fails :canceled

  if not tasks.yield_now() { fail RunError.canceled }
}
