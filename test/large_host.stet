// Runs the largest host that README.md mentions, for one simulated second.

import vcpusched { Cap, Host, Outcome, TimeSlice, Vcpu }

fn compute(slice: TimeSlice) -> Outcome { Outcome { used: slice.length } }

fn guest(number: Int) -> Vcpu {
  if number % 2 == 0 {
    Vcpu { name: "capped", weight: 3_000, cap: Cap.percent(10), work: compute }
  } else {
    Vcpu { name: "uncapped", weight: 1_000, work: compute }
  }
}

fn main() {
  with_no_shortest_slice()
  with_whole_slices()
}

fn with_no_shortest_slice() {
  report = vcpusched.run(Host { cores: 256, period: 40ms }, 25, () => List.filled_by(2_048, guest))
  if report.cores != List.filled(256, 1s) { panic("no core should idle") }

  // The uncapped vCPUs share the time that the capped ones have credit for and can't use. That's
  // 3.5 slices each in a period, so the earlier half win the ties and get 4, and the others get 3.
  for i in 0..2_048 {
    total = report.total(i)
    expected = if i % 2 == 0 {
      (187_500us, 100ms)
    } else {
      (62_500us, if i < 1_024 { 162_500us } else { 137_500us })
    }

    if (total.credit, total.used) != expected { panic("vCPU {i} has {total}") }
  }
}

// Credit now cuts no slice short, so the uncapped vCPUs get 6 slices each in a period.
fn with_whole_slices() {
  host = Host { cores: 256, period: 40ms, shortest_slice: 1ms }
  report = vcpusched.run(host, 25, () => List.filled_by(2_048, guest))
  for i in 0..2_048 {
    total = report.total(i)
    expected = if i % 2 == 0 { 100ms } else { 150ms }
    if total.used != expected { panic("vCPU {i} has {total} with a shortest slice") }
  }
}
