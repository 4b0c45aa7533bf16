// Actions that wait on a disk which may be slow or lose its replies, in runs that overlap.

import sim
import tasks
import vcpusched { Cap, Fault, Host, Outcome, Report, TimeSlice, Vcpu }
import ./helpers { busy, compute }

port Storage {
  read(guest: Str) within 1s -> done | bad_sector
}

shared type FakeStorage {}

FakeStorage is Storage {
  fn read(self, guest: Str) -> Storage.read {
    if guest == "unlucky" { :bad_sector } else { :done }
  }
}

shared port Failures = FailureLog { note, count_for }

type FailureLog { seen: List<(Int, Text)> = [] }

fn FailureLog.note(edit self, run: Int, guest: Text) { @seen.push((run, guest)) }

fn FailureLog.count_for(self, run: Int, guest: Text) -> Int {
  @seen.count(each => each.0 == run and each.1 == guest)
}

fn read_block(slice: TimeSlice, run: Int, guest: Str) -> Outcome fails Fault {
  if Storage.read(guest) is not :done {
    Failures.note(run, guest)
    fail Fault { reason: "the read failed" }
  }

  Outcome { used: slice.length, wait: 500us }
}

fn run_guests(run: Int) -> Report {
  vcpusched.run(Host { cores: 2, period: 4ms }, 2, () => [
    busy(1),
    Vcpu { name: "unlucky", weight: 1, work: slice => read_block(slice, run, "unlucky") },
    Vcpu {
      name: "capped",
      weight: 2,
      cap: Cap.percent(30),
      work: slice => read_block(slice, run, "capped"),
    },
  ])
}

test "whatever a disk does, a vCPU is parked exactly when its action fails" {
  with Storage = FakeStorage {}, Failures = FailureLog {} {
    reports = simulate(() => tasks.map_index(3, run => run_guests(run)))
    for run, report in reports {
      for vcpu in report.vcpus {
        expect Failures.count_for(run, vcpu.name) == if vcpu.parking is none { 0 } else { 1 }
      }

      expect report.vcpus[1].parking?.cause == :failed("the read failed")
      expect report.total(0).used == 8ms
      for usage in report.periods {
        expect usage.sum(each => each.credit.micros()) == 8_000
        expect usage[2].used == 1200us
          or (usage[2].used < 1200us and report.vcpus[2].parking is not none)
      }
    }
  }
}

fn has_a_bug(slice: TimeSlice) -> Outcome {
  if slice.period == 1 { panic("a bug in a guest") }
  compute(slice)
}

// README.md gives this way to have a panic park one vCPU.
fn contained(slice: TimeSlice) -> Outcome fails Fault {
  tasks.isolated(() => has_a_bug(slice)) catch tasks.StopReport(stop) {
    fail Fault { reason: "{stop}" }
  }
}

test "an action that contains its panic is parked, and the others carry on" {
  sim.allow_panics(1)
  report = vcpusched.run(Host { cores: 1, period: 4ms }, 3, () => [
    Vcpu { name: "buggy", weight: 1, work: contained },
    busy(1),
  ])

  expect report.vcpus[0].parking?.at == 4ms
  expect report.periods.map(usage => usage[1].used) == [2ms, 4ms, 4ms]
}
