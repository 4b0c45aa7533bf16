// What's claimed of the fair policy's marks and debts, and of how closely it keeps to the weights.

part of machine

// A vCPU's level is this divided by its weight. The code has its own sum, in `Account.level`.
spec fn Account.time_owed(self) -> Int { @debt + @used }

// Whether the mark is the higher of what it was and the level at which the turn began.
spec fn Machine.has_marked(self, before: Machine, turn: Turn) -> Bool {
  chosen = before.accounts.get(turn.vcpu) else return false
  time = chosen.time_owed()
  if time * before.mark.weight > before.mark.time * chosen.weight {
    @mark.time == time and @mark.weight == chosen.weight
  } else {
    @mark == before.mark
  }
}

spec fn Machine.has_debts_of(self, before: Machine) -> Bool {
  @accounts.size == before.accounts.size
    and every i, account in before.accounts { @accounts[i].debt == account.debt }
}

// Whether, under fair, `settled` has the debts that this period leaves.
spec fn Machine.settles_to(self, settled: [Account]) -> Bool {
  settled.size == @accounts.size and every i, account in @accounts {
    if @policy is :fair {
      account.leaves_debt(settled[i].debt, @mark, @debt_floor(account))
    }
  }
}

// Whether, under fair on one core, `settled` has the debts that a floor of 0 would leave.
spec fn Machine.settles_with_no_head_start(self, settled: [Account]) -> Bool {
  settled.size == @accounts.size and every i, account in @accounts {
    if @policy is :fair and @cores.size == 1 { account.leaves_debt(settled[i].debt, @mark, 0) }
  }
}

// Whether `debt` is the time that a vCPU has above the mark, or `floor` if that's more.
spec fn Account.leaves_debt(self, debt: Int, mark: Level, floor: Int) -> Bool {
  opaque

  levels.is_debt(debt, @time_owed(), @weight, mark, floor)
}

// A new debt stops at 0, unless its vCPU was running or kept waiting for the whole period. Then it
// stops at one slice below 0 for each vCPU, or at the length of the run so far if that's less.
spec fn Machine.debt_floor(self, account: Account) -> Int {
  if @wants_whole_period(account) {
    max(-@accounts.size * min(@slice, @period), -@period_end)
  } else {
    0
  }
}

// Whether a vCPU's used time and steal fill the period, or will if it stays ready until the end.
spec fn Machine.wants_whole_period(self, account: Account) -> Bool {
  account.used + @steal_at_end(account) == @period
}

// Nobody saves up in a period that it spent any of idle, waiting, parked or at its cap.
spec fn Machine.lets_nobody_save_up(self, settled: [Account]) -> Bool {
  settled.size == @accounts.size and every i, account in @accounts {
    settled[i].debt >= 0 or account.used + @steal_at_end(account) == @period
  }
}

// No head start is more than a slice or a period for each vCPU, or than the periods before this.
spec fn Machine.limits_head_starts(self) -> Bool {
  every account in @accounts {
    -account.debt <= @accounts.size * @slice
      and -account.debt <= @accounts.size * @period
      and -account.debt <= max(@period_end - @period, 0)
  }
}

// Under credit, and on one core, no debt is ever below 0.
spec fn Machine.has_head_starts_only_where_allowed(self) -> Bool {
  every account in @accounts { account.debt >= 0 or (@policy is :fair and @cores.size > 1) }
}

// Under fair on one core, no vCPU gets ahead of its proportion to one that's always ready by more
// than a slice, plus a microsecond for each period.
spec fn Machine.keeps_to_weights(self) -> Bool {
  every i, other in @accounts {
    every j, steady in @accounts {
      if @is_owed_its_share(j) {
        (total_time(@history, i) - @slice - @periods_begun) * steady.weight
          <= total_time(@history, j) * other.weight
      }
    }
  }
}

// Whether this is fair on one core, and the vCPU has no cap, isn't parked and has never rested.
pub spec fn Machine.is_owed_its_share(self, vcpu: Size) -> Bool {
  account = @accounts.get(vcpu) else return false
  @policy is :fair
    and @cores.size == 1
    and account.cap is none
    and not account.is_parked
    and not @rested.has(vcpu)
}
