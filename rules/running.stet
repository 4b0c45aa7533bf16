// What's claimed of a run beyond `is_sound`: that the scheduler is given what was declared, and
// that the report says what the scheduler did.

part of vcpusched

// The scheduler goes by the host and the vCPUs as they were declared.
spec fn is_set_up_for(state: Machine, host: Host, vcpus: [Vcpu]) -> Bool {
  state.cores.size == host.cores
    and state.period == host.period.micros()
    and state.slice == host.slice.micros()
    and state.shortest_slice == host.shortest_slice.micros()
    and state.policy == host.policy
    and state.accounts.size == vcpus.size
    and every i, account in state.accounts {
      account.weight == vcpus[i].weight and account.cap == vcpus[i].cap
    }
}

// The rows have the names, weights and caps that were declared, in the same order.
spec fn lists_vcpus(rows: [VcpuReport], vcpus: [Vcpu]) -> Bool {
  rows.size == vcpus.size and every i, row in rows {
    row.name == vcpus[i].name and row.weight == vcpus[i].weight and row.cap == vcpus[i].cap
  }
}

// Each time in the report is the sum of the turns that were charged to that vCPU in that period, or
// to that core.
spec fn adds_up(report: Report, turns: [Turn]) -> Bool {
  period = report.period.micros()
  (every p, usage in report.periods {
    is_usage_between(usage, p * period, (p + 1) * period, turns)
  })
    and (every turn in turns { turn.start < report.periods.size * period })
    and every core, busy in report.cores { busy.micros() == machine.core_time(turns, core) }
}

spec fn is_usage_between(usage: [Usage], from: Int, to: Int, turns: [Turn]) -> Bool {
  opaque

  every vcpu, each in usage {
    each.used.micros() == machine.vcpu_time(turns, vcpu, from, to)
  }
}

// `later` is `turns`, followed by turns that start no sooner than `time`.
spec fn continues_from(time: Int, turns: [Turn], later: [Turn]) -> Bool {
  turns.is_prefix_of(later) and every turn in later[turns.size..] { turn.start >= time }
}

spec fn reports_usage(periods: [List<Usage>]) -> Bool {
  periods.size == period_usage.calls.size
    and every p, call in period_usage.calls { call.result == periods[p] }
}

// A vCPU is reported as parked exactly if it is, and in one of the `periods` that have begun.
spec fn reports_parkings(rows: [VcpuReport], state: Machine, periods: Int) -> Bool {
  rows.size == state.accounts.size and every i, row in rows {
    if state.accounts[i].is_parked { is_parked_before(periods, row) } else { row.parking is none }
  }
}

// Each turn that parked its vCPU is in that vCPU's row, with when and why.
spec fn reports_causes(rows: [VcpuReport]) -> Bool {
  every run_turn(_, _, turn, period) returned ending {
    if ending is some(cause) {
      turn.vcpu < rows.size
        and rows[turn.vcpu].parking == Parking { period, at: turn.start * 1us, cause }
    }
  }
}

spec fn keeps_parkings(before: [VcpuReport], rows: [VcpuReport]) -> Bool {
  rows.size == before.size
    and every i, row in before { row.parking is none or rows[i].parking == row.parking }
}

// An offer is at least the shortest slice, unless it runs to the period's end, or a microsecond
// more would break the vCPU's cap.
spec fn is_long_enough(offer: TimeSlice, vcpu: Size, state: Machine) -> Bool {
  account = state.accounts.get(vcpu) else return false
  length = offer.length.micros()
  length >= state.shortest_slice
    or offer.start.micros() + length == state.period_end
    or not machine.fits_cap(account.used + length + 1, account.cap, state.period)
}
