// Runs 256 vCPUs on 64 cores for one simulated minute, under each policy.

import vcpusched { Host, Outcome, Policy, TimeSlice, Vcpu }

fn compute(slice: TimeSlice) -> Outcome { Outcome { used: slice.length } }

fn guest(number: Int) -> Vcpu {
  Vcpu { name: "busy", weight: if number % 2 == 0 { 1 } else { 2 }, work: compute }
}

fn main() {
  for policy in Policy.all {
    report = vcpusched.run(Host { cores: 64, policy }, 2_000, () => List.filled_by(256, guest))
    if report.cores != List.filled(64, 1m) { panic("no core should idle under {policy}") }

    for i in 0..256 {
      total = report.total(i)
      used = if i % 2 == 0 { 10s } else { 20s }
      if total.used != used or total.steal != 1m - used {
        panic("vCPU {i} has {total} under {policy}")
      }
    }
  }
}
