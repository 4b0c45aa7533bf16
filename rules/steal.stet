// What's claimed of steal, which is the time for which a vCPU was ready but had no core.

part of machine

// A vCPU's used time and its steal both fit in the part of the period that's behind it.
spec fn Machine.fits_steal_in_period(self) -> Bool {
  every account in @accounts {
    account.used + account.steal
      <= max(min(account.ready_at, @period_end) - (@period_end - @period), 0)
  }
}

// Whether the only new steal is this period's part of the wait for the turn, if that counts.
spec fn Machine.has_added_steal(self, before: Machine, turn: Turn, counts: Bool) -> Bool {
  @accounts.size == before.accounts.size and every i, account in before.accounts {
    @accounts[i].steal
      == account.steal
        + if i == turn.vcpu and counts {
          turn.start - max(account.ready_at, @period_end - @period)
        } else {
          0
        }
  }
}

// The stretch that a period's end cuts always counts, if the vCPU could have run.
pub spec fn Machine.steal_at_end(self, account: Account) -> Int {
  account.steal
    + if account.is_in_play() { min(max(@period_end - account.ready_at, 0), @period) } else { 0 }
}

// For as long as a vCPU has been ready, each core has had work, up to when it's next free.
spec fn Machine.was_full_while_any_was_ready(self) -> Bool {
  every account in @accounts {
    every i, core in @cores {
      if account.is_in_play() {
        is_busy(@history, i, max(account.ready_at, @period_end - @period), core.free_at)
      }
    }
  }
}

// No core was idle in the `length` before `end`.
pub spec fn Machine.was_full(self, length: Int, end: Int) -> Bool {
  every core in 0..@cores.size { is_busy(@history, core, end - length, end) }
}

// Whether a core has a vCPU on it in every microsecond from `from` until `to`.
pub spec fn is_busy(turns: [Turn], core: Int, from: Int, to: Int) -> Bool {
  every time in from..to {
    any turn in turns {
      turn.core == core and turn.start <= time < turn.start + turn.length
    }
  }
}
