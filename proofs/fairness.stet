// Why, on one core, the fair policy keeps to the weights and gives nobody a head start.
//
// A vCPU's total time is its debt and used time, plus what the ends of periods have written off.
// A vCPU that's always ready is never below the mark, so all of the mark is written off for it. No
// other vCPU has more written off for its weight, apart from a microsecond of rounding each period.
//
// `Machine` claims the first three functions here, and the lemmas carry them through the end of a
// turn and of a period.

part of machine

// No turn begins at a higher level than a vCPU that's kept waiting, so none has a head start.
spec fn Machine.keeps_mark_under_waiters(self) -> Bool {
  every i, account in @accounts {
    if @policy is :fair and @cores.size == 1 and @wants_whole_period(account) {
      min(account.ready_at, @period_end) <= @cores[0].free_at and is_under(@mark, @standing(i))
    }
  }
}

// A vCPU that's owed its share is ready whenever the core is free, so it's never below the mark.
spec fn Machine.keeps_mark_under_steady_vcpus(self) -> Bool {
  every j, steady in @accounts {
    if @is_owed_its_share(j) {
      steady.ready_at <= @cores[0].free_at and is_under(@mark, @standing(j))
    }
  }
}

// This is `keeps_to_weights`, with the limit on what's written off that keeps it true.
spec fn Machine.keeps_pace_with_steady_vcpus(self) -> Bool {
  every i in 0..@accounts.size {
    every j in 0..@accounts.size {
      if @is_owed_its_share(j) {
        keeps_pace(@standing(i), @standing(j), @slice, @periods_begun)
      }
    }
  }
}

// A vCPU's total time, and its level.
spec data Standing { total: Int, time: Int, weight: Int }

spec fn Machine.standing(self, vcpu: Int) -> Standing {
  account = @accounts.get(vcpu) else return Standing { total: 0, time: 0, weight: 1 }
  Standing { total: total_time(@history, vcpu), time: account.time_owed(), weight: account.weight }
}

// `a` is within its lead over `b`, and so is what has been written off for it.
spec fn keeps_pace(a: Standing, b: Standing, slice: Int, periods: Int) -> Bool {
  opaque

  (a.total - slice - periods) * b.weight <= b.total * a.weight
    and (a.total - a.time - periods) * b.weight <= (b.total - b.time) * a.weight
}

spec fn is_under(mark: Level, b: Standing) -> Bool {
  opaque

  mark.time * b.weight <= b.time * mark.weight
}

spec fn Standing.after(self, used: Int) -> Standing {
  Standing { total: @total + used, time: @time + used, weight: @weight }
}

proof fn pace_after_turn(
  a: Standing,
  b: Standing,
  a_used: Int,
  b_used: Int,
  slice: Int,
  periods: Int,
) {
  require keeps_pace(a, b, slice, periods), a.weight >= 1, b.weight >= 1
  require 0 <= a_used <= slice, b_used >= 0, a_used == 0 or a.time * b.weight <= b.time * a.weight

  claim keeps_pace(a.after(a_used), b.after(b_used), slice, periods)
}

proof fn pace_after_period(
  a: Standing,
  b: Standing,
  a_debt: Int,
  b_debt: Int,
  mark: Level,
  slice: Int,
  periods: Int,
) {
  require keeps_pace(a, b, slice, periods), a.weight >= 1, b.weight >= 1, is_under(mark, b)
  require levels.is_debt(a_debt, a.time, a.weight, mark, 0),
    levels.is_debt(b_debt, b.time, b.weight, mark, 0)

  claim keeps_pace(
    Standing { ..a, time: a_debt },
    Standing { ..b, time: b_debt },
    slice,
    periods + 1,
  )

  // For its weight, `a` has at most the mark and a microsecond written off, and `b` at least the
  // mark.
  prove (a.time - a_debt - 1) * b.weight <= (b.time - b_debt) * a.weight
}

proof fn turn_keeps_pace(state: Machine, turn: Turn, used: Micros) {
  require state.is_next(turn), used <= turn.length

  claim every i in 0..state.accounts.size {
    every j in 0..state.accounts.size {
      if state.is_owed_its_share(j) {
        keeps_pace(
          state.standing(i).after(if i == turn.vcpu { used } else { 0 }),
          state.standing(j).after(if j == turn.vcpu { used } else { 0 }),
          state.slice,
          state.periods_begun,
        )
      }
    }
  } by {
    // The steady vCPU was ready too, so the one that was chosen has no higher a level.
    prove is_ahead(state.accounts[turn.vcpu], state.accounts[j], j < turn.vcpu)
    pace_after_turn(
      state.standing(i),
      state.standing(j),
      if i == turn.vcpu { used } else { 0 },
      if j == turn.vcpu { used } else { 0 },
      state.slice,
      state.periods_begun,
    )
  }
}

// A turn begins at the lowest level, so the mark stays under each vCPU that has been ready all
// along.
proof fn turn_keeps_mark_low(state: Machine, turn: Turn, used: Micros) {
  require state.is_next(turn)

  claim every j, account in state.accounts {
    if state.is_owed_its_share(j)
        or (state.policy is :fair and state.cores.size == 1 and state.wants_whole_period(account)) {
      is_under(
        levels.higher(state.mark, state.accounts[turn.vcpu].level()),
        state.standing(j).after(if j == turn.vcpu { used } else { 0 }),
      )
    }
  } by {
    prove is_under(state.accounts[turn.vcpu].level(), state.standing(j))
  }
}

// A vCPU that wanted the whole period isn't below the mark, so its debt isn't below 0.
proof fn one_core_has_no_head_start(state: Machine, settled: [Account]) {
  require state.settles_to(settled)

  claim state.settles_with_no_head_start(settled)
}

proof fn period_keeps_pace(state: Machine, settled: [Account]) {
  require state.settles_with_no_head_start(settled)

  claim every i in 0..state.accounts.size {
    every j in 0..state.accounts.size {
      if state.is_owed_its_share(j) {
        keeps_pace(
          Standing { ..state.standing(i), time: settled[i].debt },
          Standing { ..state.standing(j), time: settled[j].debt },
          state.slice,
          state.periods_begun + 1,
        )
      }
    }
  } by {
    pace_after_period(
      state.standing(i),
      state.standing(j),
      settled[i].debt,
      settled[j].debt,
      state.mark,
      state.slice,
      state.periods_begun,
    )
  }
}
