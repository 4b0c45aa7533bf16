// The scheduler's state and its decisions, with no effects. Times here are whole microseconds, and
// points in time count from the start of the run.
//
// The code is in the order of a period. `advance_period` opens it. `next_turn` and `end_turn` then
// alternate until there's no next turn, and `steal` completes its figures. The terms that the
// claims use are in rules/, with a file for each subject.

must only panic explicitly

part rules/accounts, rules/turns, rules/history, rules/steal, rules/fair
part proofs/turns, proofs/fairness

import ./credits { Cap, Weight }
import ./levels { Level }

// The longest time that a Duration holds, which is about 36,000 years.
pub const max_time = 1 << 60

pub type Micros = Int where 0 <= it <= max_time

pub type Debt = Int where -max_time <= it <= max_time

// Who gets a free core.
pub type Policy =
  // The ready vCPU with the most credit left in this period.
  | credit
  // The ready vCPU that has had the least time for its weight, counting what it owes from before.
  | fair

// One vCPU's settings, and its figures for the current period.
pub data Account {
  weight: Weight,
  cap: Cap?,
  credit: Micros = 0,
  // The most that it may use, which is the whole period if it has no cap.
  allowance: Micros = 0,
  used: Micros = 0,
  // How long it was ready with no core, up to its last turn. `Machine.steal` adds the time since.
  steal: Micros = 0,
  // What it owes from earlier periods, under the fair policy. Below 0, it's a head start.
  debt: Debt = 0,
  // When its last slice, and any wait after that, is over.
  ready_at: Int = 0,
  is_parked: Bool = false,
}

pub data Core { free_at: Micros = 0, busy: Micros = 0 } where busy <= free_at

// A stretch of time on one core, for one vCPU.
pub data Turn { vcpu: Size, core: Size, start: Micros, length: Micros }

// How a turn ends. Its vCPU is charged for `used`, and then leaves its core to wait for `wait`, or
// for good if `parks`. With none of the three, it's idle for the rest of the period.
pub data Ending { used: Micros = 0, wait: Micros = 0, parks: Bool = false }

pub type Machine {
  pub readonly period: Micros,
  pub readonly slice: Micros,
  pub readonly shortest_slice: Micros,
  pub readonly policy: Policy,
  pub readonly period_end: Micros = 0,
  // The highest level at which a turn of this period began, or 0 if that's higher.
  pub readonly mark: Level = levels.zero,
  pub readonly accounts: List<Account>,
  pub readonly cores: List<Core>,
  // Each turn so far, with the length that it was charged for.
  pub readonly history: ProofOnly<List<Turn>> = proof_only([]),
  pub readonly periods_begun: ProofOnly<Int> = proof_only(0),
  // The vCPUs that have ever waited, or used nothing of a turn.
  pub readonly rested: ProofOnly<List<Size>> = proof_only([]),
}
  // Settings, caps and credits: rules/accounts.stet.
  claim @period >= 1 and 1 <= @shortest_slice <= @slice
  claim @accounts.size >= 1 and @cores.size >= 1 and @cores.size * @period <= max_time
  claim every method { @has_settings_of(old self) }
  claim @keeps_to_caps()
  claim @allows_all_of_caps()
  claim @credits_add_up()
  claim every method except [advance_period] { @credit_list() == (old self).credit_list() }

  // Who runs, and when: rules/turns.stet.
  claim every core in @cores { @period_end - @period <= core.free_at <= @period_end }
  claim @has_skipped_no_turn()
  claim every method { @keeps_parked(old self) }

  // The turns so far: rules/history.stet.
  claim every method { (old @history).is_prefix_of(@history) }
  claim @has_turns_in_order()
  claim @has_only_past_turns()
  claim @has_no_overlap()
  claim @used_times_add_up()
  claim @busy_times_add_up()

  // Steal: rules/steal.stet.
  claim @fits_steal_in_period()
  claim @was_full_while_any_was_ready()

  // Marks, debts and keeping to the weights: rules/fair.stet.
  claim @mark.time >= 0
  claim every method except [advance_period] { @has_debts_of(old self) }
  claim every account in @accounts { account.debt <= @period_end }
  claim @limits_head_starts()
  claim @has_head_starts_only_where_allowed()
  claim @periods_begun * @period == @period_end
  claim every method except [end_turn] { @rested == old @rested }
  claim @keeps_to_weights()

  // Why those hold on one core: proofs/fairness.stet.
  claim @keeps_mark_under_waiters()
  claim @keeps_mark_under_steady_vcpus()
  claim @keeps_pace_with_steady_vcpus()

// Makes a machine whose first period hasn't begun.
pub fn Machine.new(
  cores: Size,
  period: Micros,
  slice: Micros,
  shortest_slice: Micros,
  policy: Policy,
  take accounts: List<Account>,
) -> Machine {
  proved require cores >= 1, period >= 1, 1 <= shortest_slice <= slice, cores * period <= max_time
  proved require accounts.size >= 1,
    accounts.all(account => account.used == 0 and account.allowance == 0),
    accounts.all(account => account.steal == 0 and account.debt == 0 and account.ready_at == 0)

  claim result.period == period and result.period_end == 0
  claim result.slice == slice and result.shortest_slice == shortest_slice
  claim result.cores.size == cores and result.accounts == old accounts
  claim result.policy == policy and result.mark.time == 0 and result.rested.is_empty()

  Machine { period, slice, shortest_slice, policy, accounts, cores: List.filled(cores, Core {}) }
}

// Settles the period that's over, and opens the next. These can't be two methods, since a vCPU's
// used time would count twice between them: in its new debt, and as it stands.
pub fn Machine.advance_period(edit self) {
  proved require @period_end + @period <= max_time, not @is_all_parked()
  proved require @is_period_over()

  claim @period_end == old @period_end + @period and @history == old @history
  claim every core in @cores { core.free_at == old @period_end }
  claim credits.is_split(@credit_list(), (old self).stakes(), @cores.size * @period)
  claim @has_reopened_accounts_of(old self)

  claim @mark.time == 0
  claim (old self).settles_to(@accounts)
  claim (old self).settles_with_no_head_start(@accounts)
  claim (old self).lets_nobody_save_up(@accounts)

  if @policy is :fair {
    longest_head_start = @longest_head_start()
    settle_debts(edit @accounts, @mark, longest_head_start, @period, @period_end)
  }

  // Without this step and those below, the search is long and unsteady.
  prove (old self).settles_to(@accounts)
  open_accounts(edit @accounts, @cores.size * @period, @period)
  for edit core in @cores { core.free_at = @period_end }
  @mark = levels.zero
  @period_end += @period
  @periods_begun = proof_only(@periods_begun + 1)

  prove @has_reopened_accounts_of(old self)
  prove every core in @cores { core.free_at == old @period_end }
  proof one_core_has_no_head_start(old self, @accounts)
  proof period_keeps_pace(old self, @accounts)
  prove every i, account in @accounts {
    @standing(i) == Standing { ..(old self).standing(i), time: account.debt }
  }
}

// The furthest below 0 that a debt may go when this period ends.
fn Machine.longest_head_start(self) -> Micros {
  Int(min(i128(@accounts.size) * min(@slice, @period), @period_end))
}

// Turns each vCPU's time above the mark into its debt, for the period that ends at `period_end`.
fn settle_debts(
  edit accounts: [Account],
  mark: Level,
  longest_head_start: Micros,
  period: Micros,
  period_end: Micros,
) {
  proved require mark.time >= 0, every account in accounts { account.time_owed() <= max_time }

  claim stakes_of(accounts) == stakes_of(old accounts)
  claim every i, account in accounts {
    account == Account { ..old accounts[i], debt: account.debt }
  }

  claim every i, before in old accounts {
    spec wanted_all = before.used + before.whole_steal(period, period_end) == period
    before.leaves_debt(accounts[i].debt, mark, if wanted_all { -longest_head_start } else { 0 })
  }

  for edit account in accounts {
    // Only a vCPU that wanted a core all the time can be owed any, so nobody saves up by resting.
    time_wanted = account.used + account.whole_steal(period, period_end)
    floor = if time_wanted == period { -longest_head_start } else { 0 }
    account.debt = account.level().debt_above(mark, floor)
  }
}

// Hands out a new period's core time as credits, and starts each vCPU's figures again.
fn open_accounts(edit accounts: [Account], total: Micros, period: Micros) {
  proved require accounts.any(account => not account.is_parked)

  claim accounts.sum(account => account.credit) == total
  claim credits.is_split(credits_of(accounts), stakes_of(old accounts), total)
  claim every i, account in accounts {
    account == Account {
      ..old accounts[i],
      credit: account.credit,
      allowance: allowance_for(account.cap, period),
      used: 0,
      steal: 0,
    }
  }

  shares = credits.split(accounts.map(account => account.stake()), total)
  for i, edit account in accounts {
    account.credit = shares[i]
    account.allowance = allowance_for(account.cap, period)
    account.used = 0
    account.steal = 0
  }
}

fn allowance_for(cap: Cap?, period: Micros) -> Micros {
  claim result <= period and fits_cap(result, cap, period)
  claim result == period or not fits_cap(result + 1, cap, period)

  if cap is some(fraction) { fraction.allowance(period) } else { period }
}

fn Account.stake(self) -> credits.Stake {
  if @is_parked { 0 } else { @weight }
}

// Returns the turn that starts soonest, or none if nothing more can run in this period.
pub fn Machine.next_turn(self) -> Turn? {
  claim if result is some(turn) { @is_next(turn) } else { @is_period_over() }

  start = max(@first_ready_time(), @first_free_time())
  if start >= @period_end { return none }

  chosen = match @policy {
    :credit => @richest_ready_vcpu(start)
    :fair => @lowest_ready_vcpu(start)
  }

  vcpu = chosen else panic("a vCPU is ready by the first ready time")
  core = @cores.find_where(each => each.free_at <= start) else panic("a core is free by then")
  length = min(@accounts[vcpu].longest_turn(@slice, @shortest_slice, @policy), @period_end - start)
  Turn { vcpu, core, start, length }
}

// When the first vCPU is ready to run, or the period's end if none will be before that.
fn Machine.first_ready_time(self) -> Int {
  claim @accounts.all(account => not account.may_run() or result <= account.ready_at)
  claim result == @period_end or @accounts.any(account => account.is_ready(result))

  var first: Int = @period_end
  for account in @accounts {
    if account.may_run() { first = min(first, account.ready_at) }
  }

  first
}

fn Machine.first_free_time(self) -> Micros {
  claim @cores.all(core => result <= core.free_at)
  claim @cores.any(core => core.free_at <= result)

  var first = @cores[0].free_at
  for core in @cores { first = min(first, core.free_at) }
  first
}

fn Machine.richest_ready_vcpu(self, now: Int) -> Size? {
  claim if result is some(vcpu) { vcpu < @accounts.size and @accounts[vcpu].is_ready(now) }

  claim every i, account in @accounts {
    if account.is_ready(now) {
      result is some(vcpu) and (account.balance(), -i) <= (@accounts[vcpu].balance(), -vcpu)
    }
  }

  var richest: Size? = none, most = Int.min_value()
  for i, account in @accounts {
    invariant most
      == if richest is some(vcpu) { @accounts[vcpu].balance() } else { Int.min_value() }

    if account.is_ready(now) and account.balance() > most {
      richest = i
      most = account.balance()
    }
  }

  richest
}

fn Machine.lowest_ready_vcpu(self, now: Int) -> Size? {
  claim if result is some(vcpu) { vcpu < @accounts.size and @accounts[vcpu].is_ready(now) }

  claim every i, account in @accounts {
    if account.is_ready(now) {
      result is some(vcpu) and is_ahead(@accounts[vcpu], account, i < vcpu)
    }
  }

  var lowest: Size? = none, lowest_level = levels.zero
  for i, account in @accounts {
    invariant if lowest is some(vcpu) { vcpu < i and lowest_level == @accounts[vcpu].level() }
    invariant every j in 0..i {
      if @accounts[j].is_ready(now) {
        lowest is some(vcpu) and is_ahead(@accounts[vcpu], @accounts[j], j < vcpu)
      }
    }

    if account.is_ready(now) and (lowest is none or account.level().is_below(lowest_level)) {
      // It's below the lowest so far, and so below all the earlier ones.
      prove every j in 0..i {
        if @accounts[j].is_ready(now) { is_ahead(account, @accounts[j], true) }
      } by {
        if lowest is some(vcpu) { stays_ahead(account, @accounts[vcpu], @accounts[j]) }
      }

      lowest = i
      lowest_level = account.level()
    }
  }

  lowest
}

// Under the credit policy, a turn stops where the credit runs out, so that a vCPU can't spend the
// share of one that's still in line. Credit never cuts it below the shortest slice. A cap does,
// since a longer turn could break the cap, and no turn would idle a core while the vCPU is ready.
fn Account.longest_turn(self, slice: Micros, shortest_slice: Micros, policy: Policy) -> Int {
  length = min(slice, @allowance - @used)
  if policy is :credit and @balance() > 0 {
    min(length, max(@balance(), shortest_slice))
  } else {
    length
  }
}

// Records how a turn ended, and frees its core. A vCPU that it parks gets no more turns, and no
// credits after this period's.
pub fn Machine.end_turn(edit self, turn: Turn, ending: Ending) {
  proved require @is_next(turn), ending.used <= turn.length

  claim @has_ended_turn(old self, turn, ending.used, ending.wait, ending.parks)
  claim (old self).was_full(@accounts[turn.vcpu].steal - old @accounts[turn.vcpu].steal, turn.start)

  Ending { used, wait, parks } = ending
  proof turn_keeps_pace(self, turn, used)
  proof turn_keeps_mark_low(self, turn, used)
  end = turn.start + used
  edit account = @accounts[turn.vcpu]
  @mark = levels.higher(@mark, account.level())
  if used == 0 and wait == 0 and not parks {
    // It has nothing to do, so it wasn't kept from anything, and asking it again would never end.
    account.ready_at = @period_end
  } else {
    account.steal += account.time_ready(@period_end - @period, turn.start)
    account.used += used
    account.ready_at = end + wait
    account.is_parked = parks
  }

  @cores[turn.core] = Core { free_at: end, busy: @cores[turn.core].busy + used }
  @history = proof_only(@history + [Turn { ..turn, length: used }])
  @rested = proof_only(if wait > 0 or used == 0 { @rested + [turn.vcpu] } else { @rested })

  prove every i in 0..@accounts.size {
    @standing(i) == (old self).standing(i).after(if i == turn.vcpu { used } else { 0 })
  }

  prove @keeps_pace_with_steady_vcpus()
  prove @keeps_to_weights()
}

// How long a vCPU was ready but had no core, in the period that's just over.
pub fn Machine.steal(self, vcpu: Size) -> Micros {
  proved require vcpu < @accounts.size, @is_period_over()

  claim result == @steal_at_end(@accounts[vcpu])
  claim @accounts[vcpu].used + result <= @period
  claim @was_full(result - @accounts[vcpu].steal, @period_end)

  @accounts[vcpu].whole_steal(@period, @period_end)
}

pub fn Machine.is_all_parked(self) -> Bool { @accounts.all(account => account.is_parked) }

fn Account.is_ready(self, now: Int) -> Bool { @may_run() and @ready_at <= now }

fn Account.may_run(self) -> Bool { not @is_parked and @used < @allowance }

// The credit that's left. It's negative once the vCPU has run on time that nobody else wanted.
fn Account.balance(self) -> Int { @credit - @used }

fn Account.level(self) -> Level { Level { time: @debt + @used, weight: @weight } }

// How long it has been ready by `now`, since its last turn and within this period.
fn Account.time_ready(self, period_start: Int, now: Micros) -> Int {
  proved require -max_time <= period_start <= now

  if @is_ready(now) { now - max(@ready_at, period_start) } else { 0 }
}

// Its steal in the period that's just over, with the stretch that the period's end cuts.
fn Account.whole_steal(self, period: Micros, period_end: Micros) -> Int {
  @steal + @time_ready(period_end - period, period_end)
}
