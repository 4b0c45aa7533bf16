// What's claimed of the fair policy's marks and debts, and of how closely it keeps to the weights.

part of machine

// A vCPU's level is this divided by its weight. The code has its own sum, in `Account.level`.
spec fn Account.time_owed(self) -> Int { @debt + @used }

// Whether the mark is the higher of what it was and the level at which the turn began.
spec fn Machine.has_marked(self, before: Machine, turn: Turn) -> Bool {
  chosen = before.accounts.get(turn.vcpu) else return false
  time = chosen.time_owed()
  if time * before.mark.weight > before.mark.time * chosen.weight {
    @mark.time == time and @mark.weight == chosen.weight
  } else {
    @mark == before.mark
  }
}

// Whether, under fair, `settled` has the debts that this period leaves.
spec fn Machine.settles_to(self, settled: [Account]) -> Bool {
  settled.size == @accounts.size and every i, account in @accounts {
    if @policy is :fair { @leaves_debt(account, settled[i].debt, @debt_floor(account)) }
  }
}

// Whether, under fair on one core, `settled` has the debts that a floor of 0 would leave.
spec fn Machine.settles_with_no_head_start(self, settled: [Account]) -> Bool {
  settled.size == @accounts.size and every i, account in @accounts {
    if @policy is :fair and @cores.size == 1 { @leaves_debt(account, settled[i].debt, 0) }
  }
}

// Whether `debt` is the time that a vCPU has above the mark, or `floor` if that's more.
spec fn Machine.leaves_debt(self, account: Account, debt: Int, floor: Int) -> Bool {
  levels.is_debt(debt, account.time_owed(), account.weight, @mark, floor)
}

// A new debt stops at 0, unless its vCPU was running or kept waiting for the whole period. Then it
// stops at one slice below 0 for each vCPU, or at the length of the run so far if that's less.
spec fn Machine.debt_floor(self, account: Account) -> Int {
  if @wants_whole_period(account) {
    max(-@accounts.size * min(@slice, @period), -@period_end)
  } else {
    0
  }
}

// Whether a vCPU's used time and steal fill the period, or will if it stays ready until the end.
spec fn Machine.wants_whole_period(self, account: Account) -> Bool {
  account.used + @steal_at_end(account) == @period
}

// Whether this is fair on one core, and the vCPU has no cap, isn't parked and has never rested.
pub spec fn Machine.is_owed_its_share(self, vcpu: Size) -> Bool {
  account = @accounts.get(vcpu) else return false
  @policy is :fair
    and @cores.size == 1
    and account.cap is none
    and not account.is_parked
    and not @rested.has(vcpu)
}
