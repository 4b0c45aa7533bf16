// The hosts, guests and readings that the tests share. model.tests and audit.tests use none of
// them, so that a mistake here can't reach both.

import vcpusched { Cap, Count, Fault, Host, Outcome, Report, TimeSlice, Vcpu, Weight }

pub const one_core = Host { cores: 1 }
pub const short_periods = Host { cores: 1, period: 10ms }
pub const one_fair_core = Host { cores: 1, policy: :fair }
pub const two_fair_cores = Host { cores: 2, policy: :fair }

// The action that uses its whole slice and never waits.
pub fn compute(slice: TimeSlice) -> Outcome { Outcome { used: slice.length } }

// A vCPU whose action is `compute`.
pub fn busy(weight: Weight, cap: Cap? = none) -> Vcpu {
  Vcpu { name: "busy", weight, cap, work: compute }
}

pub fn all_busy(weights: [Weight]) -> List<Vcpu> { weights.map(weight => busy(weight)) }

pub fn idle(weight: Weight) -> Vcpu {
  Vcpu { name: "idle", weight, work: _ => Outcome { used: 0s } }
}

// It's idle in periods 0 to 9, and then busy.
pub fn wakes_late(weight: Weight) -> Vcpu {
  Vcpu {
    name: "late",
    weight,
    work: slice => Outcome { used: if slice.period < 10 { 0s } else { slice.length } },
  }
}

// It fails in its first slice.
pub fn broken() -> Vcpu {
  Vcpu { name: "broken", weight: 1, work: _ => fail Fault { reason: "crashed" } }
}

// These give microseconds, with a list for each period that has an item for each vCPU.
pub fn credit(report: Report) -> List<List<Int>> {
  report.periods.map(usage => usage.map(each => each.credit.micros()))
}

pub fn used(report: Report) -> List<List<Int>> {
  report.periods.map(usage => usage.map(each => each.used.micros()))
}

pub fn steal(report: Report) -> List<List<Int>> {
  report.periods.map(usage => usage.map(each => each.steal.micros()))
}

// These give each vCPU's microseconds over the whole run.
pub fn total_used(report: Report) -> List<Int> {
  List.filled_by(report.vcpus.size, vcpu => report.total(vcpu).used.micros())
}

pub fn total_steal(report: Report) -> List<Int> {
  List.filled_by(report.vcpus.size, vcpu => report.total(vcpu).steal.micros())
}

// These give one vCPU's time in each period.
pub fn used_by(report: Report, vcpu: Size) -> List<Duration> {
  report.periods.map(usage => usage[vcpu].used)
}

pub fn steal_of(report: Report, vcpu: Size) -> List<Duration> {
  report.periods.map(usage => usage[vcpu].steal)
}

// A slice that an action was offered, in microseconds.
pub data Offer { vcpu: Int, core: Int, start: Int, length: Int }

// A vCPU for `run_logged`. It uses all of each slice, or as much as it `wants`, and then waits.
pub data Guest {
  weight: Weight,
  cap: Cap? = none,
  wants: Duration? = none,
  wait: Duration = 0s,
  // If it has this, it answers its first slice with it instead.
  first_answer: Outcome? = none,
}

pub fn busy_guests(weights: [Weight]) -> List<Guest> { weights.map(weight => Guest { weight }) }

// Runs the guests, and also returns every slice that they were offered.
pub fn run_logged(host: Host, periods: Count, guests: [Guest]) -> (Report, List<Offer>) {
  with Offers = OfferLog {} {
    report = vcpusched.run(host, periods, () => List.filled_by(guests.size, vcpu => {
      guest = guests[vcpu]
      Vcpu {
        name: "{vcpu}",
        weight: guest.weight,
        cap: guest.cap,
        work: slice => act(slice, guest, vcpu),
      }
    }))

    (report, Offers.so_far())
  }
}

fn act(slice: TimeSlice, guest: Guest, vcpu: Int) -> Outcome {
  TimeSlice { core, start, length, .. } = slice
  Offers.add(Offer { vcpu, core, start: start.micros(), length: length.micros() })
  if guest.first_answer is some(answer) and Offers.count_for(vcpu) == 1 { return answer }
  Outcome { used: min(length, guest.wants else length), wait: guest.wait }
}

shared port Offers = OfferLog { add, count_for, so_far }

type OfferLog { seen: List<Offer> = [] }

fn OfferLog.add(edit self, offer: Offer) { @seen.push(offer) }
fn OfferLog.count_for(self, vcpu: Int) -> Int { @seen.count(offer => offer.vcpu == vcpu) }
fn OfferLog.so_far(self) -> List<Offer> { @seen }
