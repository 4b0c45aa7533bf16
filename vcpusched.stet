// Runs virtual CPUs on simulated physical cores by weight, under a choice of policies.
//
// Time is simulated. It passes by what the work actions report, and not by how long they take.
//
// Call `run` to simulate a host, or `split` to divide a time by weight. `is_sound` says what's
// proved of every report.

pub module

must be proved

part running, rules/running, proofs/running

import runs
import tasks
import ./credits
import ./machine { Account, Ending, Machine, Micros, Turn, max_time }
import ./report

pub type Weight = credits.Weight
pub type Cap = credits.Cap
pub type Percent = credits.Percent
pub type Policy = machine.Policy
pub type Report = report.Report
pub type VcpuReport = report.VcpuReport
pub type Usage = report.Usage
pub type Parking = report.Parking
pub type Cause = report.Cause

pub type Count = Size where it >= 1
pub type Length = Duration where it > 0s

// The physical machine. `period` is the accounting period, and `slice` is the longest that a vCPU
// keeps a core before the scheduler chooses again.
pub data Host {
  cores: Count,
  period: Length = 30ms,
  slice: Length = 1ms,
  policy: Policy = :credit,
  // The least that an action is offered, unless the period or its vCPU's cap runs out sooner.
  shortest_slice: Length = 1us,
} where shortest_slice <= slice

pub data Vcpu {
  name: Text,
  weight: Weight,
  cap: Cap? = none,
  // Runs one slice. It may use ports and wait, and if it fails, the vCPU is parked.
  work: later fn(TimeSlice) -> Outcome fails Fault,
}

// What an action is offered: up to `length` on one core, from `start` after the run began.
pub data TimeSlice { period: Size, core: Size, start: Duration, length: Duration }

// What an action did with its slice. After `used`, the vCPU leaves its core, and isn't ready again
// for `wait`, as when it reads a disk. If both are 0, it's idle for the rest of the period.
pub data Outcome { used: Duration, wait: Duration = 0s }

// An action's failure.
pub data Fault { reason: Text }

pub type RunError = no_vcpus | too_long | canceled

RunError is Shown {
  fn text(self) -> Text {
    match self {
      :no_vcpus => "there are no vCPUs to run"
      :too_long => "the run has more core time than a Duration holds"
      :canceled => "the run was canceled, or passed its deadline"
    }
  }
}

// Runs the vCPUs that `declare` returns for `periods` accounting periods, or until the end of the
// period in which the last of them is parked. Their actions are called one at a time, in the order
// that their slices start. It fails with `:canceled` if its task is canceled or passes a deadline.
pub fn run(host: Host, periods: Count, declare: scope fn() -> List<Vcpu>) -> Report fails RunError
    uses tasks {
  claim if succeeds { is_sound(result, host, periods) }

  // It adds nothing of its own, so what's claimed of `run_vcpus` is true of this host's run.
  claim if succeeds { run_vcpus(host, periods) returned result }
  claim if fails problem { run_vcpus(host, periods) failed problem }

  // An action is only called for a turn, and only its answer gets a vCPU charged or parked.
  claim never uses call_action except [run_turn]
  claim never uses Machine.end_turn except [run_turn]

  runs.keeping(() => run_vcpus(host, periods, declare()))
}

// Splits `total` by weight, as a run splits each period's core time. Each share is rounded down to
// whole microseconds, and the earliest weights get one more each until none are left over.
pub fn split(weights: [Weight], total: Duration) -> List<Duration> {
  require not weights.is_empty(), total >= 0s

  claim result.size == weights.size and result.sum(share => share.micros()) == total.micros()
  claim every i, share in result {
    (share.micros() - 1) * weights.sum()
      <= total.micros() * weights[i]
      < (share.micros() + 1) * weights.sum()
  }

  claim credits.is_split(
    result.map(share => share.micros()),
    weights.map(weight => credits.Stake(weight)),
    total.micros(),
  )

  credits.split(weights.map(weight => credits.Stake(weight)), total.micros())
    .map(share => share * 1us)
}

// All that `run` claims of its report. The rest of this file defines its four rules, in this order.
pub spec fn is_sound(report: Report, host: Host, periods: Int) -> Bool {
  report.period == host.period
    and report.cores.size == host.cores
    and keeps_the_books(report, host)   // No vCPU passes its cap, and the credits add up.
    and shares_by_weight(report, host)  // The credits are split by weight.
    and uses_only_real_time(report)     // Used time and steal fit in the period.
    and is_complete(report, periods)    // No period is missing.
}

// The rule for caps. In every period, each vCPU stays within its cap, and the credits add up to the
// cores' time.
pub spec fn keeps_the_books(report: Report, host: Host) -> Bool {
  caps = report.vcpus.map(vcpu => vcpu.cap)
  period = host.period.micros()
  every usage in report.periods {
    is_within_caps(usage, caps, period) and has_total_credit(usage, host.cores * period)
  }
}

spec fn is_within_caps(usage: [Usage], caps: [Cap?], period: Int) -> Bool {
  opaque

  usage.size == caps.size
    and every i, cap in caps { machine.fits_cap(usage[i].used.micros(), cap, period) }
}

spec fn has_total_credit(usage: [Usage], total: Int) -> Bool {
  opaque

  usage.sum(each => each.credit.micros()) == total
}

// Each period's credits are the cores' time, split by weight among the vCPUs that hadn't been
// parked in an earlier period.
pub spec fn shares_by_weight(report: Report, host: Host) -> Bool {
  every number, usage in report.periods {
    credits.is_split(
      credits_in(usage),
      stakes_in(number, report.vcpus),
      host.cores * host.period.micros(),
    )
  }
}

spec fn credits_in(usage: [Usage]) -> [Int] { usage.map(each => each.credit.micros()) }

spec fn stakes_in(period: Int, rows: [VcpuReport]) -> [credits.Stake] {
  rows.map(row => if is_parked_before(period, row) {
    credits.Stake(0)
  } else {
    credits.Stake(row.weight)
  })
}

spec fn is_parked_before(period: Int, row: VcpuReport) -> Bool {
  row.parking is some(parking) and parking.period < period
}

// A vCPU's used time and steal add up to no more than the period, and to nothing in a period after
// it's parked.
pub spec fn uses_only_real_time(report: Report) -> Bool {
  every number, usage in report.periods {
    is_possible_usage(usage, stakes_in(number, report.vcpus), report.period.micros())
  }
}

spec fn is_possible_usage(usage: [Usage], stakes: [credits.Stake], period: Int) -> Bool {
  opaque

  usage.size == stakes.size and every i, each in usage {
    each.used >= 0s
      and each.steal >= 0s
      and each.used.micros() + each.steal.micros() <= if stakes[i] == 0 { 0 } else { period }
  }
}

// No period is added, and none is left out unless every vCPU was parked before it.
pub spec fn is_complete(report: Report, periods: Int) -> Bool {
  count = report.periods.size
  count == periods or (count < periods and report.vcpus.all(vcpu => is_parked_before(count, vcpu)))
}
