// The scheduler's state and its decisions, with no effects. Times here are whole microseconds, and
// points in time count from the start of the run.
//
// The code is in the order of a period. `advance_period` opens it. `next_turn` and `end_turn` then
// alternate until there's no next turn, and `steal` completes its figures. The terms that the
// claims use are in rules/, with a file for each subject.

must only panic explicitly

part rules/accounts, rules/turns, rules/history, rules/steal, rules/fair, proofs/fairness

import ./credits { Cap, Weight }
import ./levels { Level }

// The longest time that a Duration holds, which is about 36,000 years.
pub const max_time = 1 << 60

pub type Micros = Int where 0 <= it <= max_time

pub type Debt = Int where -max_time <= it <= max_time

// Who gets a free core.
pub type Policy =
  // The ready vCPU with the most credit left in this period.
  | credit
  // The ready vCPU that has had the least time for its weight, counting what it owes from before.
  | fair

// One vCPU's settings, and its figures for the current period.
pub data Account {
  weight: Weight,
  cap: Cap?,
  credit: Micros = 0,
  // The most that it may use, which is the whole period if it has no cap.
  allowance: Micros = 0,
  used: Micros = 0,
  // How long it was ready with no core, up to its last turn. `Machine.steal` adds the time since.
  steal: Micros = 0,
  // What it owes from earlier periods, under the fair policy. Below 0, it's a head start.
  debt: Debt = 0,
  // When its last slice, and any wait after that, is over.
  ready_at: Int = 0,
  is_parked: Bool = false,
}

pub data Core { free_at: Micros = 0, busy: Micros = 0 } where busy <= free_at

// A stretch of time on one core, for one vCPU.
pub data Turn { vcpu: Size, core: Size, start: Micros, length: Micros }

// How a turn ends. Its vCPU is charged for `used`, and then leaves its core to wait for `wait`, or
// for good if `parks`. With none of the three, it's idle for the rest of the period.
pub data Ending { used: Micros = 0, wait: Micros = 0, parks: Bool = false }

pub type Machine {
  pub readonly period: Micros,
  pub readonly slice: Micros,
  pub readonly shortest_slice: Micros,
  pub readonly policy: Policy,
  pub readonly period_end: Micros = 0,
  // The highest level at which a turn of this period began, or 0 if that's higher.
  pub readonly mark: Level = levels.zero,
  pub readonly accounts: List<Account>,
  pub readonly cores: List<Core>,
  // Each turn so far, with the length that it was charged for.
  pub readonly history: ProofOnly<List<Turn>> = proof_only([]),
  pub readonly periods_begun: ProofOnly<Int> = proof_only(0),
  // The vCPUs that have ever waited, or used nothing of a turn.
  pub readonly rested: ProofOnly<List<Size>> = proof_only([]),
}
  claim @period >= 1 and 1 <= @shortest_slice <= @slice
  claim @accounts.size >= 1 and @cores.size >= 1 and @cores.size * @period <= max_time
  claim every core in @cores { @period_end - @period <= core.free_at <= @period_end }

  // No vCPU has used more than its cap's fraction of the period.
  claim every account in @accounts {
    account.used <= account.allowance <= @period
      and fits_cap(account.allowance, account.cap, @period)
  }

  // Nor is one held to less than its cap allows, which would let a core idle while it has work.
  claim every account in @accounts {
    @period_end == 0
      or account.allowance == @period
      or not fits_cap(account.allowance + 1, account.cap, @period)
  }

  // A vCPU's used time and its steal both fit in the part of the period that's behind it.
  claim every account in @accounts {
    account.used + account.steal
      <= max(min(account.ready_at, @period_end) - (@period_end - @period), 0)
  }

  claim @mark.time >= 0
  claim every account in @accounts { account.debt <= @period_end }

  // Once a period has begun, its credits add up to the time that the cores have in it.
  claim @period_end == 0 or @accounts.sum(account => account.credit) == @cores.size * @period

  claim every method { @has_settings_of(old self) }

  claim every method except [advance_period] { @credit_list() == (old self).credit_list() }

  claim every method except [advance_period] {
    every i, before in old @accounts { @accounts[i].debt == before.debt }
  }

  claim every method except [end_turn] { @rested == old @rested }

  // A parked vCPU stays parked.
  claim every method {
    every i, before in old @accounts { @accounts[i].is_parked or not before.is_parked }
  }

  // The history never loses a turn, and it holds all the time that the vCPUs and cores are charged.
  claim every method { (old @history).is_prefix_of(@history) }
  claim every i, account in @accounts {
    account.used == vcpu_time(@history, i, @period_end - @period, @period_end)
  }

  claim every i, core in @cores { core.busy == core_time(@history, i) }

  // No vCPU runs on two cores at once, and no core runs two vCPUs at once.
  claim every i, turn in @history {
    every earlier in 0..i {
      if @history[earlier].vcpu == turn.vcpu or @history[earlier].core == turn.core {
        @history[earlier].start + @history[earlier].length <= turn.start
      }
    }
  }

  // Turns are charged in the order that they start, and none is left for a time that has passed.
  claim every i in 1..@history.size { @history[i - 1].start <= @history[i].start }
  claim every turn in @history { nothing_can_run_before(turn.start, @accounts, @cores) }

  claim every turn in @history {
    turn.start < @period_end
      and turn.vcpu < @accounts.size
      and turn.start + turn.length <= @accounts[turn.vcpu].ready_at
      and turn.core < @cores.size
      and turn.start + turn.length <= @cores[turn.core].free_at
  }

  // For as long as a vCPU has been ready, each core has had work, up to when it's next free.
  claim every account in @accounts {
    every i, core in @cores {
      if account.is_in_play() {
        is_busy(@history, i, max(account.ready_at, @period_end - @period), core.free_at)
      }
    }
  }

  // No head start is more than a slice or a period for each vCPU, or than the periods before this.
  claim every account in @accounts {
    -account.debt <= @accounts.size * @slice
      and -account.debt <= @accounts.size * @period
      and -account.debt <= max(@period_end - @period, 0)
  }

  // Under credit, and on one core, no debt is ever below 0.
  claim every account in @accounts { account.debt >= 0 or (@policy is :fair and @cores.size > 1) }

  // That's because on one core, no turn begins at a higher level than a vCPU that's kept waiting.
  claim every i, account in @accounts {
    if @policy is :fair and @cores.size == 1 and @wants_whole_period(account) {
      min(account.ready_at, @period_end) <= @cores[0].free_at and is_under(@mark, @standing(i))
    }
  }

  // Under fair on one core, no vCPU gets ahead of its proportion to one that's always ready by more
  // than a slice, plus a microsecond for each period.
  claim @periods_begun * @period == @period_end
  claim every i, other in @accounts {
    every j, steady in @accounts {
      if @is_owed_its_share(j) {
        (total_time(@history, i) - @slice - @periods_begun) * steady.weight
          <= total_time(@history, j) * other.weight
      }
    }
  }

  // These two are why that stays true. See proofs/fairness.stet.
  claim every j, steady in @accounts {
    if @is_owed_its_share(j) {
      steady.ready_at <= @cores[0].free_at and is_under(@mark, @standing(j))
    }
  }

  claim every i in 0..@accounts.size {
    every j in 0..@accounts.size {
      if @is_owed_its_share(j) {
        keeps_pace(@standing(i), @standing(j), @slice, @periods_begun)
      }
    }
  }

// Makes a machine whose first period hasn't begun.
pub fn Machine.new(
  cores: Size,
  period: Micros,
  slice: Micros,
  shortest_slice: Micros,
  policy: Policy,
  take accounts: List<Account>,
) -> Machine {
  proved require cores >= 1, period >= 1, 1 <= shortest_slice <= slice, cores * period <= max_time
  proved require accounts.size >= 1,
    accounts.all(account => account.used == 0 and account.allowance == 0),
    accounts.all(account => account.steal == 0 and account.debt == 0 and account.ready_at == 0)

  claim result.period == period and result.period_end == 0
  claim result.slice == slice and result.shortest_slice == shortest_slice
  claim result.cores.size == cores and result.accounts == old accounts
  claim result.policy == policy and result.mark.time == 0 and result.rested.is_empty()

  Machine { period, slice, shortest_slice, policy, accounts, cores: List.filled(cores, Core {}) }
}

// Settles the period that's over, and opens the next. These can't be two methods, since a vCPU's
// used time would count twice between them: in its new debt, and as it stands.
pub fn Machine.advance_period(edit self) {
  proved require @period_end + @period <= max_time, not @is_all_parked()
  proved require @is_period_over()

  claim @period_end == old @period_end + @period and @history == old @history
  claim every core in @cores { core.free_at == old @period_end }
  claim credits.is_split(@credit_list(), (old self).stakes(), @cores.size * @period)

  // Each vCPU may use all that its cap allows, and its wait carries on.
  claim every i, account in @accounts {
    account.used == 0
      and account.steal == 0
      and account.ready_at == old @accounts[i].ready_at
      and account.is_parked == old @accounts[i].is_parked
      and (account.allowance == @period
        or not fits_cap(account.allowance + 1, account.cap, @period))
  }

  // Under fair, each vCPU owes what it had above the last period's mark.
  claim @mark.time == 0
  claim (old self).settles_to(@accounts)

  // On one core, that's just what it would owe if every debt stopped at 0.
  claim (old self).settles_with_no_head_start(@accounts)

  // Nobody saves up in a period that it spent any of idle, waiting, parked or at its cap.
  claim every i, before in old @accounts {
    @accounts[i].debt >= 0 or before.used + (old self).steal_at_end(before) == @period
  }

  if @policy is :fair {
    longest_head_start = @longest_head_start()
    settle_debts(edit @accounts, @mark, longest_head_start, @period, @period_end)
  }

  open_accounts(edit @accounts, @cores.size * @period, @period)
  for edit core in @cores { core.free_at = @period_end }
  @mark = levels.zero
  @period_end += @period
  @periods_begun = proof_only(@periods_begun + 1)

  proof one_core_has_no_head_start(old self, @accounts)
  proof period_keeps_pace(old self, @accounts)
  prove every i, account in @accounts {
    @standing(i) == Standing { ..(old self).standing(i), time: account.debt }
  }
}

// The furthest below 0 that a debt may go when this period ends.
fn Machine.longest_head_start(self) -> Micros {
  Int(min(i128(@accounts.size) * min(@slice, @period), @period_end))
}

// Turns each vCPU's time above the mark into its debt, for the period that ends at `period_end`.
fn settle_debts(
  edit accounts: [Account],
  mark: Level,
  longest_head_start: Micros,
  period: Micros,
  period_end: Micros,
) {
  proved require mark.time >= 0, every account in accounts { account.time_owed() <= max_time }

  for edit account in accounts {
    // Only a vCPU that wanted a core all the time can be owed any, so nobody saves up by resting.
    time_wanted = account.used + account.whole_steal(period, period_end)
    floor = if time_wanted == period { -longest_head_start } else { 0 }
    account.debt = account.level().debt_above(mark, floor)
  }
}

// Hands out a new period's core time as credits, and starts each vCPU's figures again.
fn open_accounts(edit accounts: [Account], total: Micros, period: Micros) {
  proved require accounts.any(account => not account.is_parked)

  shares = credits.split(accounts.map(account => account.stake()), total)
  for i, edit account in accounts {
    account.credit = shares[i]
    account.allowance = if account.cap is some(cap) { cap.allowance(period) } else { period }
    account.used = 0
    account.steal = 0
  }
}

fn Account.stake(self) -> credits.Stake {
  if @is_parked { 0 } else { @weight }
}

// Returns the turn that starts soonest, or none if nothing more can run in this period.
pub fn Machine.next_turn(self) -> Turn? {
  claim if result is some(turn) { @is_next(turn) } else { @is_period_over() }

  start = max(@first_ready_time(), @first_free_time())
  if start >= @period_end { return none }

  chosen = match @policy {
    :credit => @richest_ready_vcpu(start)
    :fair => @lowest_ready_vcpu(start)
  }

  vcpu = chosen else panic("a vCPU is ready by the first ready time")
  core = @cores.find_where(each => each.free_at <= start) else panic("a core is free by then")
  length = min(@accounts[vcpu].longest_turn(@slice, @shortest_slice, @policy), @period_end - start)
  Turn { vcpu, core, start, length }
}

// When the first vCPU is ready to run, or the period's end if none will be before that.
fn Machine.first_ready_time(self) -> Int {
  claim @accounts.all(account => not account.may_run() or result <= account.ready_at)
  claim result == @period_end or @accounts.any(account => account.is_ready(result))

  var first: Int = @period_end
  for account in @accounts {
    if account.may_run() { first = min(first, account.ready_at) }
  }

  first
}

fn Machine.first_free_time(self) -> Micros {
  claim @cores.all(core => result <= core.free_at)
  claim @cores.any(core => core.free_at <= result)

  var first = @cores[0].free_at
  for core in @cores { first = min(first, core.free_at) }
  first
}

fn Machine.richest_ready_vcpu(self, now: Int) -> Size? {
  claim if result is some(vcpu) { vcpu < @accounts.size and @accounts[vcpu].is_ready(now) }

  claim every i, account in @accounts {
    if account.is_ready(now) {
      result is some(vcpu) and (account.balance(), -i) <= (@accounts[vcpu].balance(), -vcpu)
    }
  }

  var richest: Size? = none, most = Int.min_value()
  for i, account in @accounts {
    invariant most
      == if richest is some(vcpu) { @accounts[vcpu].balance() } else { Int.min_value() }

    if account.is_ready(now) and account.balance() > most {
      richest = i
      most = account.balance()
    }
  }

  richest
}

fn Machine.lowest_ready_vcpu(self, now: Int) -> Size? {
  claim if result is some(vcpu) { vcpu < @accounts.size and @accounts[vcpu].is_ready(now) }

  claim every i, account in @accounts {
    if account.is_ready(now) {
      result is some(vcpu) and is_ahead(@accounts[vcpu], account, i < vcpu)
    }
  }

  var lowest: Size? = none, lowest_level = levels.zero
  for i, account in @accounts {
    invariant if lowest is some(vcpu) { vcpu < i and lowest_level == @accounts[vcpu].level() }
    invariant every j in 0..i {
      if @accounts[j].is_ready(now) {
        lowest is some(vcpu) and is_ahead(@accounts[vcpu], @accounts[j], j < vcpu)
      }
    }

    if account.is_ready(now) and (lowest is none or account.level().is_below(lowest_level)) {
      // It's below the lowest so far, and so below all the earlier ones.
      prove every j in 0..i {
        if @accounts[j].is_ready(now) { is_ahead(account, @accounts[j], true) }
      }

      lowest = i
      lowest_level = account.level()
    }
  }

  lowest
}

// Under the credit policy, a turn stops where the credit runs out, so that a vCPU can't spend the
// share of one that's still in line. Credit never cuts it below the shortest slice. A cap does,
// since a longer turn could break the cap, and no turn would idle a core while the vCPU is ready.
fn Account.longest_turn(self, slice: Micros, shortest_slice: Micros, policy: Policy) -> Int {
  length = min(slice, @allowance - @used)
  if policy is :credit and @balance() > 0 {
    min(length, max(@balance(), shortest_slice))
  } else {
    length
  }
}

// Records how a turn ended, and frees its core. A vCPU that it parks gets no more turns, and no
// credits after this period's.
pub fn Machine.end_turn(edit self, turn: Turn, ending: Ending) {
  proved require @is_next(turn), ending.used <= turn.length

  claim @has_ended_turn(old self, turn, ending.used, ending.wait, ending.parks)
  claim (old self).was_full(@accounts[turn.vcpu].steal - old @accounts[turn.vcpu].steal, turn.start)

  Ending { used, wait, parks } = ending
  proof turn_keeps_pace(self, turn, used)
  proof turn_keeps_mark_low(self, turn, used)
  end = turn.start + used
  edit account = @accounts[turn.vcpu]
  @mark = levels.higher(@mark, account.level())
  if used == 0 and wait == 0 and not parks {
    // It has nothing to do, so it wasn't kept from anything, and asking it again would never end.
    account.ready_at = @period_end
  } else {
    account.steal += account.time_ready(@period_end - @period, turn.start)
    account.used += used
    account.ready_at = end + wait
    account.is_parked = parks
  }

  @cores[turn.core] = Core { free_at: end, busy: @cores[turn.core].busy + used }
  @history = proof_only(@history + [Turn { ..turn, length: used }])
  @rested = proof_only(if wait > 0 or used == 0 { @rested + [turn.vcpu] } else { @rested })

  prove every i in 0..@accounts.size {
    @standing(i) == (old self).standing(i).after(if i == turn.vcpu { used } else { 0 })
  }
}

// How long a vCPU was ready but had no core, in the period that's just over.
pub fn Machine.steal(self, vcpu: Size) -> Micros {
  proved require vcpu < @accounts.size, @is_period_over()

  claim result == @steal_at_end(@accounts[vcpu])
  claim @accounts[vcpu].used + result <= @period
  claim @was_full(result - @accounts[vcpu].steal, @period_end)

  @accounts[vcpu].whole_steal(@period, @period_end)
}

pub fn Machine.is_all_parked(self) -> Bool { @accounts.all(account => account.is_parked) }

fn Account.is_ready(self, now: Int) -> Bool { @may_run() and @ready_at <= now }

fn Account.may_run(self) -> Bool { not @is_parked and @used < @allowance }

// The credit that's left. It's negative once the vCPU has run on time that nobody else wanted.
fn Account.balance(self) -> Int { @credit - @used }

fn Account.level(self) -> Level { Level { time: @debt + @used, weight: @weight } }

// How long it has been ready by `now`, since its last turn and within this period.
fn Account.time_ready(self, period_start: Int, now: Micros) -> Int {
  proved require -max_time <= period_start <= now

  if @is_ready(now) { now - max(@ready_at, period_start) } else { 0 }
}

// Its steal in the period that's just over, with the stretch that the period's end cuts.
fn Account.whole_steal(self, period: Micros, period_end: Micros) -> Int {
  @steal + @time_ready(period_end - period, period_end)
}
