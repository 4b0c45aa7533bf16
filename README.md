# vcpusched

A Stet package for trying out a scheduling policy before you deploy it. You declare a host's cores and its virtual CPUs, each with a weight, an optional cap and a work action. It runs the actions on simulated cores by weighted credits, and reports what each vCPU used.

Add it to a program with `stet add DIR local/vcpusched`, where DIR is this folder, and write `may use tasks`, indented, below its entry in your package.stet.

```stet
import local/vcpusched { Cap, Fault, Host, Outcome, TimeSlice, Vcpu }

fn compute(slice: TimeSlice) -> Outcome { Outcome { used: slice.length } }

// Waits 2 ms for a disk after each slice, until the disk dies.
fn read_disk(slice: TimeSlice) -> Outcome fails Fault {
  if slice.period == 5 { fail Fault { reason: "the disk died" } }
  Outcome { used: slice.length, wait: 2ms }
}

fn main() {
  report = vcpusched.run(Host { cores: 2 }, 10, () => [
    Vcpu { name: "web", weight: 2, work: compute },
    Vcpu { name: "batch", weight: 1, cap: Cap.percent(25), work: compute },
    Vcpu { name: "backup", weight: 1, work: read_disk },
  ])

  Console.print("{report}")
}
```
```text
vCPU    weight    cap  credit us  used us  steal us    load  peak us  parked
web          2      -    340,000  300,000         0  100.0%   30,000  -
batch        1  25.0%    170,000   75,000    20,000   25.0%    7,500  -
backup       1      -     90,000   50,000     1,000   16.6%   10,000  in period 5, failed: the disk died

core  busy us  idle us    load
   0  300,000        0  100.0%
   1  125,000  175,000   41.6%
```

demo/main.stet has guests that queue for one simulated disk. Run it with `stet run demo/main.stet`.

## How it schedules
- `run(host, periods, declare)` simulates that many accounting periods. A period is 30 ms and a slice at most 1 ms, unless the `Host` sets `period` or `slice`.
- Each period's core time is handed out as credits by weight. `split(weights, total)` gives that split by itself.
- A free core runs the ready vCPU with the most credit left. A slice is cut short where the vCPU's credit, its cap or the period runs out. Time that nobody with credit wants goes to those without, up to their caps.
- A cap is a fraction of one period, such as `Cap.percent(25)` or `Cap { numerator: 1, denominator: 3 }`.
- An action returns the time that it `used`, and how long it then has to `wait` off its core. If both are 0, it's idle for the rest of the period.
- An action may use your ports and wait on them. Only what it reports counts as simulated time. Keep any state that it needs behind a port, as the demo does.
- A vCPU is parked if its action fails with a `Fault`, or reports a negative time or more than its slice.
- A panic in an action isn't caught, so it ends the run with no report. To have it park just that vCPU, have the action call `tasks.isolated(() => work(slice)) catch stop { fail Fault { reason: "{stop}" } }`.
- A run fails if it has no vCPUs, has over 36,000 years of core time, or is canceled.

A `Report` has the figures as data, such as `periods[p][v].used`, `total(v)` and `vcpus[v].parking`, and as text in `vcpu_table()`, `period_table(v)` and `core_table()`.

Choosing each slice looks at every vCPU and core. One simulated minute of 256 vCPUs on 64 cores takes about 4 s, and one simulated second of 2,048 on 256 takes about 2 s. A host twice that size takes four times as long.

### Where use differs from weight
Weights decide the credits exactly, but a busy vCPU isn't sure to get the time that it has credit for. Nothing carries over, so any shortfall comes again in every period.
- Long slices favor the earliest declared. With `slice: 30ms`, three equal vCPUs on two cores use 30, 20 and 10 ms of each period. With 1 ms slices, each uses 20.
- A vCPU with little credit waits until the others have less, and then the period may be nearly over. On 16 cores, beside 16 vCPUs of weight 256, one of weight 8 has 935 us of credit and uses 59. With `slice: 100us` it uses 900.
- Credit that one vCPU can't use is shared equally among the others. On two cores, weights of 1,000, 100 and 1 use 30, 18 and 12 ms.

## What's proved
These hold for any host and any vCPUs, whatever times their actions report and whenever they fail. They're about runs that return, except for the limit on slices.

Of the report:
- It lists the vCPUs with the names, weights and caps that were declared.
- In every period, a capped vCPU's used time is at most its cap's fraction of the period, rounded down. No vCPU uses more than the period, or any of a period after the one in which it's parked.
- In every period, the credits add up to exactly the cores' time. They're split by the declared weights among the vCPUs that weren't parked in an earlier period. Each share is within one microsecond of its exact proportion, and remainders go to the earliest. The same goes for `split`.
- A vCPU's used time in a period is the sum of the slices that it was charged for in it, and a core's busy time is the sum of those charged on it.
- It has as many periods as were asked for, or fewer only if every vCPU is parked.

Of the schedule:
- In the time that's charged, over the whole run, no vCPU is on two cores at once and no core has two vCPUs.
- Each slice goes to the ready vCPU with the most credit left, on the free core with the lowest number. No core idles while a vCPU is ready, up to the end of each period.
- A slice is as long as the host's, unless it stops where the vCPU's credit, its cap or the period runs out.
- A period has at most one slice for each vCPU and microsecond, so no answers can keep it calling actions for ever. A run still waits as long as an action does, and it isn't proved that a run ends.
- For each slice, the chosen vCPU's action is called once, with that slice. Its time and its wait are charged as it reported them.
- A vCPU is parked exactly when its action fails, or reports a negative time or more than its slice. The final report says when and why, and the vCPU is never chosen again.
- A run is refused for having no vCPUs or too much core time exactly when it does. Otherwise it only fails if one of its checks for a cancel does.

### Where the proofs stop
- They start from the list of vCPUs, and end at `call_action`, the one line that calls a stored action. It's only tested that `run` passes on the list that `declare` returned, that the same list reaches that line, that the line calls the action that it's asked for, and that no other line calls one.
- The claims about calls, such as that an action is called once for each slice, suppose that no action starts a run of its own. One may, and `is_sound` below still holds.
- `run` takes your code, so `stet prove` says that its claims are proved "only for the closures and arguments that this program passes". Here those are the demo's and the scripts'. The scheduler behind it is proved for any answer that an action gives, but Stet doesn't carry that over to your program by itself. To have the report's rules proved of the code that you ship, put this on your function that calls `run`, as test/importer.sh does. It needs no proof steps.

  ```stet
  claim if succeeds { vcpusched.is_sound(result, host, periods) }
  ```
  That covers the caps, the credits and the number of periods, going by the weights and caps that the report lists. The other claims are about the package's private functions, and `stet prove deps` proves them again for the package's own code.

## What's only tested
- That a check for a cancel fails only if there was one, and when a run checks: before each period, even one in which nothing runs, and after each action.
- `total`, `length` and the tables.
- Disks that fail, runs that overlap, and an action that contains its own panic.

Whole runs are tested too, which covers the places where the proofs stop. Small ones are compared with a model that steps one microsecond at a time. Ones of a realistic size, with up to 300 vCPUs, weights up to a million and waits up to an hour, are audited slice by slice against the rules. A script runs 2,048 vCPUs on 256 cores.

## What's checked at run time
The ranges of weights, caps, counts and times are checked at run time, where you build them, and one that's out of range panics. For a number from outside, use `Weight.of`, `Count.of`, `Length.of` or `Percent.of`, which return none. A `Cap` has no `of`, so check a fraction first: its numerator is from 0 to its denominator, which is at least 1. `split` panics if it has no weights or a negative total, and `total` and `period_table` do if there's no such vCPU.
