// What's claimed of each vCPU's settings, cap and credits.

part of machine

pub spec fn Machine.has_settings_of(self, other: Machine) -> Bool {
  @period == other.period
    and @slice == other.slice
    and @shortest_slice == other.shortest_slice
    and @policy == other.policy
    and @cores.size == other.cores.size
    and @accounts.size == other.accounts.size
    and every i, account in other.accounts {
      @accounts[i].weight == account.weight and @accounts[i].cap == account.cap
    }
}

// Whether a vCPU can have more turns in this period, once any wait is over. This is the claims' own
// word for what the code asks of `may_run`, so that one slip can't change both.
spec fn Account.is_in_play(self) -> Bool { not @is_parked and @used < @allowance }

pub spec fn fits_cap(time: Int, cap: Cap?, period: Int) -> Bool {
  if cap is some(fraction) {
    time * fraction.denominator <= period * fraction.numerator
  } else {
    true
  }
}

pub spec fn Machine.caps(self) -> [Cap?] { @accounts.map(account => account.cap) }

pub spec fn Machine.credit_list(self) -> [Int] { @accounts.map(account => Int(account.credit)) }

// The weights of the vCPUs that aren't parked, and 0 for those that are.
pub spec fn Machine.stakes(self) -> [credits.Stake] {
  @accounts.map(account => if account.is_parked {
    credits.Stake(0)
  } else {
    credits.Stake(account.weight)
  })
}
