#!/bin/sh
# Adds the package to a new program, as README.md says to. That program has to be able to prove the
# claim on `run` for its own actions, of which one reports any times at all, and one starts a run.
set -eu

. test/support/new_program.sh

cat > src/main.stet <<'END'
import local/vcpusched { Cap, Fault, Host, Outcome, Report, RunError, TimeSlice, Vcpu }

fn compute(slice: TimeSlice) -> Outcome { Outcome { used: slice.length } }

// A guest that is itself a host, with one vCPU that's capped at half of each slice.
fn nested(slice: TimeSlice) -> Outcome fails Fault {
  inner = vcpusched.run(Host { cores: 1, period: slice.length }, 1, () => [
    Vcpu { name: "inner", weight: 1, cap: Cap.percent(50), work: compute },
  ]) catch e { fail Fault { reason: "{e}" } }

  Outcome { used: inner.total(0).used, wait: 1h }
}

fn try_host(host: Host, outcome: Outcome) -> Report fails RunError {
  claim if succeeds { vcpusched.is_sound(result, host, 3) }

  vcpusched.run(host, 3, () => [
    Vcpu { name: "greedy", weight: 1, cap: Cap.percent(1), work: _ => outcome },
    Vcpu { name: "nested", weight: 1, work: nested },
  ])
}

fn main() {
  report = try_host(Host { cores: 2 }, Outcome { used: 5s })
  Console.print("{report.total(0).used.micros()} {report.total(1).used.micros()}")
}
END

stet prove --thorough
used=$(stet run src/main.stet)
[ "$used" = "300 500" ] || { echo "expected 300 500, but got $used" >&2; exit 1; }
