# vcpusched

A Stet package for trying out a scheduling policy before you deploy it. You declare a host's cores and its virtual CPUs, each with a weight, an optional cap and a work action. It runs the actions on simulated cores by weighted credits, and reports what each vCPU used.

Add it to a program with `stet add DIR local/vcpusched`, where DIR is this folder, and write `may use tasks`, indented, below its entry in your package.stet.

```stet
import local/vcpusched { Cap, Fault, Host, Outcome, TimeSlice, Vcpu }

fn compute(slice: TimeSlice) -> Outcome { Outcome { used: slice.length } }

// Waits 2 ms for a disk after each slice, until the disk dies.
fn read_disk(slice: TimeSlice) -> Outcome fails Fault {
  if slice.period == 5 { fail Fault { reason: "the disk died" } }
  Outcome { used: slice.length, wait: 2ms }
}

fn main() {
  report = vcpusched.run(Host { cores: 2 }, 10, () => [
    Vcpu { name: "web", weight: 2, work: compute },
    Vcpu { name: "batch", weight: 1, cap: Cap.percent(25), work: compute },
    Vcpu { name: "backup", weight: 1, work: read_disk },
  ])

  Console.print("{report}")
}
```
```text
vCPU    weight    cap  credit us  used us    load  peak us  parked
web          2      -    340,000  300,000  100.0%   30,000  -
batch        1  25.0%    170,000   75,000   25.0%    7,500  -
backup       1      -     90,000   50,000   16.6%   10,000  in period 5, failed: the disk died

core  busy us  idle us    load
   0  300,000        0  100.0%
   1  125,000  175,000   41.6%
```

demo/main.stet has guests that queue for one simulated disk. Run it with `stet run demo/main.stet`.

## How it schedules
- `run(host, periods, declare)` simulates that many accounting periods. A period is 30 ms and a slice at most 1 ms, unless the `Host` sets `period` or `slice`.
- Each period's core time is handed out as credits by weight. `split(weights, total)` gives that split by itself.
- A free core runs the ready vCPU with the most credit left. A slice is cut short where the vCPU's credit, its cap or the period runs out. Time that nobody with credit wants goes to those without, up to their caps.
- A cap is a fraction of one period, such as `Cap.percent(25)` or `Cap { numerator: 1, denominator: 3 }`.
- An action returns the time that it `used`, and how long it then has to `wait` off its core. If both are 0, it's idle for the rest of the period.
- An action may use your ports and wait on them. Only what it reports counts as simulated time. Keep any state that it needs behind a port, as the demo does.
- A vCPU is parked if its action fails with a `Fault`, or reports a negative time or more than its slice. A panic in an action isn't caught.
- A run fails if it has no vCPUs, has over 36,000 years of core time, or is canceled.

A `Report` has the figures as data, such as `periods[p][v].used`, `total(v)` and `vcpus[v].parking`, and as text in `vcpu_table()`, `period_table(v)` and `core_table()`.

Choosing each slice looks at every vCPU and core. One simulated minute of 256 vCPUs on 64 cores takes about 4 s, and one simulated second of 2,048 on 256 takes about 2 s.

## What's proved
- In every period of a report, a capped vCPU's used time is at most its cap's fraction of the period, rounded down. No slice is chosen that would take it past that.
- In every period of a report, the credits add up to exactly the cores' time. No period is left out unless every vCPU is reported as parked.
- A split gives each weight a share within one microsecond of its exact proportion, and remainders go to the earliest. A period's credits are the split among the vCPUs that aren't parked.
- In the time that's charged, no vCPU is on two cores at once, and no core has two vCPUs.
- Each slice goes to the ready vCPU with the most credit left, and no core idles while one is ready.
- A parked vCPU is reported, and is never chosen again.

## What's only tested
Runs are compared with a model that steps one microsecond at a time. That covers the link between the scheduler and your actions: that the right one is called with the slice that was chosen, that its time and wait are charged as it reported them, and that a failure parks it. It also covers the report's figures for each vCPU and core. Disks that fail, runs that overlap, cancels, totals and the tables have tests of their own.

The ranges of weights, caps, counts and times are checked at run time, where you build them, and one that's out of range panics. For a number from outside, use `Weight.of(n)` or the like, which returns none.
