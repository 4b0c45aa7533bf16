// What's claimed of the turns so far: that they never overlap, and that they're all the time that's
// been charged.

part of machine

// Turns are charged in the order that they start.
spec fn Machine.has_turns_in_order(self) -> Bool {
  every i in 1..@history.size { @history[i - 1].start <= @history[i].start }
}

// Each turn is over by the time that its vCPU is next ready and its core is next free.
spec fn Machine.has_only_past_turns(self) -> Bool {
  every turn in @history {
    turn.start < @period_end
      and turn.vcpu < @accounts.size
      and turn.start + turn.length <= @accounts[turn.vcpu].ready_at
      and turn.core < @cores.size
      and turn.start + turn.length <= @cores[turn.core].free_at
  }
}

// No vCPU runs on two cores at once, and no core runs two vCPUs at once.
spec fn Machine.has_no_overlap(self) -> Bool {
  every i, turn in @history {
    every earlier in 0..i {
      if @history[earlier].vcpu == turn.vcpu or @history[earlier].core == turn.core {
        @history[earlier].start + @history[earlier].length <= turn.start
      }
    }
  }
}

// A vCPU's used time is the sum of its turns in this period.
spec fn Machine.used_times_add_up(self) -> Bool {
  every i, account in @accounts {
    account.used == vcpu_time(@history, i, @period_end - @period, @period_end)
  }
}

// A core's busy time is the sum of all its turns.
spec fn Machine.busy_times_add_up(self) -> Bool {
  every i, core in @cores { core.busy == core_time(@history, i) }
}

pub spec fn total_time(turns: [Turn], vcpu: Int) -> Int {
  turns.sum(turn => if turn.vcpu == vcpu { turn.length } else { 0 })
}

// How long a vCPU ran in the turns that start from `from` and before `to`.
pub spec fn vcpu_time(turns: [Turn], vcpu: Int, from: Int, to: Int) -> Int {
  turns.sum(turn => if turn.vcpu == vcpu and from <= turn.start < to { turn.length } else { 0 })
}

pub spec fn core_time(turns: [Turn], core: Int) -> Int {
  turns.sum(turn => if turn.core == core { turn.length } else { 0 })
}
