// What's claimed of which turn comes next, how long it is, and what its ending does.

part of machine

// Whether this is the one turn that the rules choose.
pub spec fn Machine.is_next(self, turn: Turn) -> Bool {
  @allows(turn)
    and nothing_can_run_before(turn.start, @accounts, @cores)
    and (if @policy is :fair { @has_lowest_level(turn) } else { @has_most_credit(turn) })
    and @is_full_length(turn)
    and every core in 0..turn.core { @cores[core].free_at > turn.start }
}

// Whether a turn has a ready vCPU and a free core, and ends within both the cap and the period.
pub spec fn Machine.allows(self, turn: Turn) -> Bool {
  turn.vcpu < @accounts.size
    and not @accounts[turn.vcpu].is_parked
    and @accounts[turn.vcpu].ready_at <= turn.start
    and turn.core < @cores.size
    and @cores[turn.core].free_at <= turn.start
    and 1 <= turn.length <= @slice
    and turn.start + turn.length <= @period_end
    and @accounts[turn.vcpu].used + turn.length <= @accounts[turn.vcpu].allowance
}

// Until `time`, no core is free while a vCPU is ready.
pub spec fn nothing_can_run_before(time: Int, accounts: [Account], cores: [Core]) -> Bool {
  every account in accounts {
    every core in cores {
      if account.is_in_play() { max(account.ready_at, core.free_at) >= time }
    }
  }
}

// No turn is left for a time that has passed.
spec fn Machine.has_skipped_no_turn(self) -> Bool {
  every turn in @history { nothing_can_run_before(turn.start, @accounts, @cores) }
}

// Under credit, a turn goes to the ready vCPU with the most credit left, or the earliest declared
// of those that tie.
spec fn Machine.has_most_credit(self, turn: Turn) -> Bool {
  chosen = @accounts.get(turn.vcpu) else return false
  every i, other in @accounts {
    if other.is_in_play() and other.ready_at <= turn.start {
      other.credit - other.used <= chosen.credit - chosen.used - if i < turn.vcpu { 1 } else { 0 }
    }
  }
}

// Under fair, it goes to the one with the lowest level, or the earliest declared of those that tie.
spec fn Machine.has_lowest_level(self, turn: Turn) -> Bool {
  chosen = @accounts.get(turn.vcpu) else return false
  every i, other in @accounts {
    if other.is_in_play() and other.ready_at <= turn.start {
      is_ahead(chosen, other, i < turn.vcpu)
    }
  }
}

// Whether `chosen` has a lower level than `other`, or the same one if `other` isn't declared first.
spec fn is_ahead(chosen: Account, other: Account, is_other_first: Bool) -> Bool {
  chosen.time_owed() * other.weight + (if is_other_first { 1 } else { 0 })
    <= other.time_owed() * chosen.weight
}

// A turn is a whole slice, unless it stops where the cap or the period runs out. Under the credit
// policy it stops at the end of the credit too, and only runs on past it to be the shortest slice.
spec fn Machine.is_full_length(self, turn: Turn) -> Bool {
  account = @accounts.get(turn.vcpu) else return false
  used_after = account.used + turn.length
  outlasts_credit = @policy is :credit and account.used < account.credit < used_after
  not (outlasts_credit and turn.length > @shortest_slice)
    and (turn.length == @slice
      or (@policy is :credit and used_after == account.credit and turn.length >= @shortest_slice)
      or (outlasts_credit and turn.length == @shortest_slice)
      or used_after == account.allowance
      or turn.start + turn.length == @period_end)
}

// Whether this is `before`, with just that one turn charged. The core is free as soon as the vCPU
// stops, and the vCPU is ready as soon as its wait is over.
pub spec fn Machine.has_ended_turn(
  self,
  before: Machine,
  turn: Turn,
  used: Int,
  wait: Int,
  parks: Bool,
) -> Bool {
  is_idle = used + wait == 0 and not parks
  ready_at = if is_idle { @period_end } else { turn.start + used + wait }
  @has_settings_of(before)
    and 0 <= used <= turn.length
    and @has_marked(before, turn)
    and @has_added_steal(before, turn, not is_idle)
    and @history == before.history + [Turn { ..turn, length: used }]
    and @rested
      == (if used > 0 and wait == 0 { before.rested } else { before.rested + [turn.vcpu] })
    and (every i, account in @accounts {
      account.used == before.accounts[i].used + (if i == turn.vcpu { used } else { 0 })
        and account.ready_at == if i == turn.vcpu { ready_at } else { before.accounts[i].ready_at }
    })
    and (every i, account in @accounts {
      account.is_parked == (before.accounts[i].is_parked or (i == turn.vcpu and parks))
    })
    and every i, core in @cores {
      core.free_at == if i == turn.core { turn.start + used } else { before.cores[i].free_at }
    }
}

// A parked vCPU stays parked.
spec fn Machine.keeps_parked(self, before: Machine) -> Bool {
  @accounts.size == before.accounts.size
    and every i, account in before.accounts { @accounts[i].is_parked or not account.is_parked }
}

pub spec fn Machine.is_period_over(self) -> Bool {
  opaque

  nothing_can_run_before(@period_end, @accounts, @cores)
}

// How much of the period is still ahead of the vCPUs that aren't parked. Each turn uses some of it.
pub spec fn Machine.time_to_go(self) -> Int {
  @accounts.sum(account => if account.is_parked {
    0
  } else {
    min(max(@period_end - account.ready_at, 0), @period)
  })
}
