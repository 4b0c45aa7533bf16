// Four virtual machines share two cores and one disk, for one simulated second.

import vcpusched { Cap, Fault, Host, Outcome, TimeSlice, Vcpu }

// An action can't change what it captures, so state that lasts between slices goes behind a port.
shared port Storage = SimulatedDisk { read }

// It serves one read at a time.
type SimulatedDisk { free_at: Duration = 0s }

const read_time = 2ms
const bad_block = 12

// Queues a read at `now`, and returns how long it takes to finish, or none if the block is bad.
fn SimulatedDisk.read(edit self, block: Int, now: Duration) -> Duration? {
  if block == bad_block { return none }
  @free_at = max(@free_at, now) + read_time
  @free_at - now
}

fn compute(slice: TimeSlice) -> Outcome { Outcome { used: slice.length } }

// Computes briefly, and then leaves its core until the disk has read a block.
fn compute_then_read(slice: TimeSlice, block: Int) -> Outcome fails Fault {
  used = min(slice.length, 400us)
  wait = Storage.read(block, slice.start + used)
    else fail Fault { reason: "can't read block {block}" }
  Outcome { used, wait }
}

fn main() {
  with Storage = SimulatedDisk {} {
    report = vcpusched.run(Host { cores: 2, period: 100ms }, 10, () => [
      Vcpu { name: "web", weight: 512, work: compute },
      Vcpu { name: "batch", weight: 256, cap: Cap.percent(25), work: compute },
      Vcpu { name: "database", weight: 256, work: slice => compute_then_read(slice, 0) },
      Vcpu {
        name: "backup",
        weight: 128,
        work: slice => compute_then_read(slice, slice.period * 2),
      },
    ])

    Console.print("{report}")
    Console.print("The database, which has the disk to itself once the backup is parked:")
    Console.print(report.period_table(2).trim_end())
  }
}
