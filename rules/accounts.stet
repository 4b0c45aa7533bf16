// What's claimed of each vCPU's settings, cap and credits.

part of machine

pub spec fn Machine.has_settings_of(self, other: Machine) -> Bool {
  @period == other.period
    and @slice == other.slice
    and @shortest_slice == other.shortest_slice
    and @policy == other.policy
    and @cores.size == other.cores.size
    and @accounts.size == other.accounts.size
    and every i, account in other.accounts {
      @accounts[i].weight == account.weight and @accounts[i].cap == account.cap
    }
}

// Whether a vCPU can have more turns in this period, once any wait is over. This is the claims' own
// word for what the code asks of `may_run`, so that one slip can't change both.
spec fn Account.is_in_play(self) -> Bool { not @is_parked and @used < @allowance }

// No vCPU has used more than its cap's fraction of the period.
spec fn Machine.keeps_to_caps(self) -> Bool {
  every account in @accounts {
    account.used <= account.allowance <= @period
      and fits_cap(account.allowance, account.cap, @period)
  }
}

// Nor is one held to less than its cap allows, which would let a core idle while it has work.
spec fn Machine.allows_all_of_caps(self) -> Bool {
  every account in @accounts { @period_end == 0 or account.has_full_allowance(@period) }
}

spec fn Account.has_full_allowance(self, period: Int) -> Bool {
  @allowance == period or not fits_cap(@allowance + 1, @cap, period)
}

pub spec fn fits_cap(time: Int, cap: Cap?, period: Int) -> Bool {
  if cap is some(fraction) {
    time * fraction.denominator <= period * fraction.numerator
  } else {
    true
  }
}

pub spec fn Machine.caps(self) -> [Cap?] { @accounts.map(account => account.cap) }

// Once a period has begun, its credits add up to the time that the cores have in it.
spec fn Machine.credits_add_up(self) -> Bool {
  @period_end == 0 or @accounts.sum(account => account.credit) == @cores.size * @period
}

pub spec fn Machine.credit_list(self) -> [Int] { credits_of(@accounts) }

spec fn credits_of(accounts: [Account]) -> [Int] { accounts.map(account => Int(account.credit)) }

pub spec fn Machine.stakes(self) -> [credits.Stake] { stakes_of(@accounts) }

// The weights of the vCPUs that aren't parked, and 0 for those that are.
spec fn stakes_of(accounts: [Account]) -> [credits.Stake] {
  accounts.map(account => if account.is_parked {
    credits.Stake(0)
  } else {
    credits.Stake(account.weight)
  })
}

// In a new period, each vCPU may use all that its cap allows, and its wait carries on.
spec fn Machine.has_reopened_accounts_of(self, before: Machine) -> Bool {
  @accounts.size == before.accounts.size and every i, account in @accounts {
    account.used == 0
      and account.steal == 0
      and account.ready_at == before.accounts[i].ready_at
      and account.is_parked == before.accounts[i].is_parked
      and account.has_full_allowance(@period)
  }
}
