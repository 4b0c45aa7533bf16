# vcpusched

This Stet package lets you try a scheduling policy before you deploy it. You describe a host's cores and its virtual CPUs (vCPUs). The package simulates them, and reports how much time each vCPU got and how long it was kept waiting.

## Running a host
Add the package to your program with `stet add DIR local/vcpusched`, where DIR is this folder. Write `may use tasks`, indented, below its entry in your package.stet. Then save this as src/main.stet, and run it with `stet run src/main.stet`.

```stet
import local/vcpusched { Cap, Fault, Host, Outcome, TimeSlice, Vcpu }

fn compute(slice: TimeSlice) -> Outcome { Outcome { used: slice.length } }

// Waits 2 ms for a disk after each slice, until the disk dies.
fn read_disk(slice: TimeSlice) -> Outcome fails Fault {
  if slice.period == 5 { fail Fault { reason: "the disk died" } }
  Outcome { used: slice.length, wait: 2ms }
}

fn main() {
  report = vcpusched.run(Host { cores: 2 }, 10, () => [
    Vcpu { name: "web", weight: 2, work: compute },
    Vcpu { name: "batch", weight: 1, cap: Cap.percent(25), work: compute },
    Vcpu { name: "backup", weight: 1, work: read_disk },
  ])

  Console.print("{report}")
}
```
```text
vCPU    weight    cap  credit us  used us  steal us    load  peak us  parked
web          2      -    340,000  300,000         0  100.0%   30,000  -
batch        1  25.0%    170,000   75,000    20,000   25.0%    7,500  -
backup       1      -     90,000   50,000     1,000   16.6%   10,000  in period 5, failed: the disk died

core  busy us  idle us    load
   0  300,000        0  100.0%
   1  125,000  175,000   41.6%
```

That simulates two cores for 10 accounting *periods*. A vCPU keeps a core for one *slice*, and then the scheduler chooses again. A period is 30 ms and a slice is at most 1 ms, unless the `Host` sets `period` or `slice`.

Each vCPU has a *weight*, which sets its share of the cores, and a `work` action, which runs one slice. It may also have a *cap*, which is the most that it may use of any period, such as `Cap.percent(25)` or `Cap { numerator: 1, denominator: 3 }`.

### Reading the tables
Times are in microseconds (us), and percentages are rounded down to a tenth. The first table has a row for each vCPU.
- **Credit** is its share of the cores' time by weight. It may use less than that, or more.
- **Used** is how long it ran. **Load** is that time as a part of one core, and **peak** is the most that it used in one period.
- **Steal** is how long it was ready to run but had no core. Even an idle guest shows steal for a period in which it's never offered a slice.
- **Parked** says when and why it was taken out of the run.

The second table shows how busy each core was. A `Report` also has its figures as data, such as `periods[p][v].used`, `total(v).steal` and `vcpus[v].parking`, and as text in `vcpu_table()`, `period_table(v)` and `core_table()`.

## Choosing a policy
The policy decides which vCPU gets a free core.
- **Credit** is the default. It runs the vCPU with the most credit left, and starts afresh in each period.
- **Fair**, as in `Host { cores: 2, policy: :fair }`, runs the vCPU that has had the least time for its weight, and remembers earlier periods.

They differ most when a guest leaves its time unused, since credit shares that time equally and fair shares it by weight. Here two busy guests and an idle one share one core for 100 periods.

| Guest | Weight | Load under credit | Steal under credit | Load under fair | Steal under fair |
|-|-:|-:|-:|-:|-:|
| busy | 1 | 44.5% | 1,662.5 ms | 25.0% | 2,250 ms |
| busy | 3 | 55.4% | 1,337.5 ms | 75.0% | 750 ms |
| idle | 12 | 0.0% | 0 | 0.0% | 0 |

Choose fair if busy guests should keep to their weights over a run. But **on several cores, a heavy guest that waits or reaches its cap can get far less under fair than under credit.** Neither policy always follows the weights, so run your host under both. The finer rules say where [credit](#where-credit-departs-from-the-weights) and [fair](#where-fair-departs-from-the-weights) depart from them.

## Writing an action
An action returns the time that it `used`, and how long it then has to `wait` off its core. If both are 0, it's idle for the rest of the period. If it fails with a `Fault`, or reports a negative time or more than its slice, its vCPU is parked and the others carry on.

An action may use your ports and wait on them, but only what it reports counts as simulated time. Keep any state that it needs behind a port. demo/main.stet does that for guests that queue for one disk, and you can run it with `stet run demo/main.stet`.

**A panic in an action isn't caught, so it ends the run with no report.** To have it park just that vCPU, add `import tasks`, and give the vCPU an action like this one.

```stet
fn contained(slice: TimeSlice) -> Outcome fails Fault {
  tasks.isolated(() => read_disk(slice)) catch tasks.StopReport(stop) {
    fail Fault { reason: "{stop}" }
  }
}
```

That works whether or not the inner action can fail, and a failure keeps its own reason. But **Stet can't contain a panic inside a method that edits a shared port's state, so one there still ends the program.**

## What's proved
These hold for any host, either policy and any vCPUs, whatever their actions report, within the limits under [Where the proofs stop](#where-the-proofs-stop).
- **Caps hold.** In every period, a capped vCPU uses at most its cap's fraction of the period, rounded down.
- **Credits are exact.** Each period's credits add up to the cores' time, and are split by weight among the vCPUs that weren't parked in an earlier period. Each share is within one microsecond of its exact proportion, and remainders go to the earliest declared. The same goes for `split(weights, total)`, which gives such a split by itself.
- **Nothing overlaps.** In the time that's charged, no vCPU is on two cores at once, and no core has two vCPUs.
- **The policy is followed.** No core idles while a vCPU is ready. Each slice's vCPU, core and length are the ones that [the finer rules](#how-a-slice-is-chosen) give.
- **Fair keeps to the weights on one core.** Take a vCPU that has no cap, and has never waited, been idle or been parked. Another with k times its weight has used at most k times its time, plus one slice, plus one microsecond for each period so far.
- **Actions are taken at their word.** The chosen vCPU's action is called once for each slice. The vCPU is charged what it reports and waits as long as it says, unless the answer parks it. Then it's charged nothing for a failure or a negative time, and the whole slice for reporting too much.
- **Only those answers park a vCPU,** and they always do. The report says when and why. The vCPU is never chosen again, and has no used time or steal in a later period.
- **The report is true.** It lists the vCPUs as they were declared. Its used and busy times are the sums of the slices that were charged. Steal follows [its rule](#how-steal-is-counted), is counted only while every core is busy, and fits in the period together with the used time.
- **A run isn't cut short.** It has all the periods that were asked for, unless every vCPU is parked. It's refused exactly when it has no vCPUs or more core time than a Duration holds, which is about 36,000 years. Its only other error is `:canceled`, when one of its checks for a cancel fails.
- **No answers can keep a period going for ever.** It has no more slices than its microseconds times the number of vCPUs.

## What's only tested
- On several cores, fair gives busy vCPUs their shares by weight. That's tried with up to 4 cores and 12 vCPUs, and in [the worked examples](EXAMPLES.md).
- A run checks for a cancel before each period, even one in which nothing runs, and after each action. A check fails only if there was a cancel.
- The shortest slice is 1 us unless it's set, and one that's out of range is refused. Who gains and who loses by it is only tested too.
- So are `total`, `length`, the tables, disks that fail, and runs that overlap.
- A script runs the first example as it's shown, and again with its panics contained.

Whole runs are tested too, under both policies and with and without a shortest slice, which covers the places where the proofs stop. Small ones are compared with a model that steps one microsecond at a time. Ones with up to 300 vCPUs, weights up to a million and waits up to an hour are audited slice by slice. Scripts run 2,048 vCPUs on 256 cores under credit, and a minute of 256 on 64 under each policy.

## The finer rules

### How a slice is chosen
A vCPU is *ready* unless it's running, waiting, idle, parked or at its cap. The policy chooses a ready vCPU, and ties go to the earliest declared. It gets the free core with the lowest number, for the host's full `slice`, unless its cap or the period runs out first.

Credit chooses the vCPU with the most credit left. A slice that starts with some credit also stops where that runs out, or at the [shortest slice](#setting-a-shortest-slice) if that's later. Time that nobody with credit wants goes to those without, up to their caps.

Fair chooses the vCPU with the lowest *level*. That's its debt plus the time that it has used in this period, divided by its weight, as an exact fraction. Credits are reported, but decide nothing.

### How fair remembers earlier periods
Debts start at 0. A period's *mark* is the highest level at which any of its slices began, and is never below 0. When the period ends, each vCPU's debt becomes its debt plus its used time, less the mark times its weight, rounded down.
- If the vCPU was running or kept waiting for the whole period, so that its used time and steal add up to the period, that debt may be below 0. This *head start* is at most one slice for each declared vCPU, and at most the length of the run so far. A slice that's longer than the period counts as one period here.
- Any other vCPU's new debt is never below 0, even if its old one was. So nobody saves up by being idle, waiting or capped.

It's proved that marks and debts follow these rules exactly, that no weight or time makes them overflow, and that nobody has a head start on one core or under credit.

### How steal is counted
A vCPU's steal is the time that it was ready before each of its slices, and before each period's end. A stretch of it doesn't count if it ends in a slice that the action answers as idle. But the part before a period's end always counts, in that period, under either policy.

### Where credit departs from the weights
Weights decide the credits exactly, but a busy vCPU isn't sure to get the time that it has credit for. Nothing carries over, so any shortfall comes again in every period. [EXAMPLES.md](EXAMPLES.md) has figures for this section and the next two.
- Long slices favor the earliest declared.
- A vCPU with little credit waits until the others have less, and then the period may be nearly over. Shorter slices help.
- Credit that one vCPU can't use is shared equally among the others.

### Where fair departs from the weights
On one core, busy vCPUs with no cap keep to their weights over a run, though a single period can be uneven. On several cores no bound is proved. When every vCPU is busy and has no cap, tests find that each one's total time stays within this margin of its share, with long slices too:

    number of vCPUs × (one slice + 1 us for each period)

For four vCPUs, slices of 1 ms and 100 periods, that's 4 × 1.1 ms, or 4.4 ms. These departures remain.
- A vCPU can't use more than one core, however heavy it is.
- A heavy guest can fall behind before it has a head start, and that time isn't made up.
- **A heavy guest loses its head start in any period that it spends partly waiting or at its cap.** Beside many light guests, one that gets 50% of a core under credit can get 17.9%.
- While there's a core for each ready vCPU, weights make no difference. That time is only partly paid back, since a light vCPU on a spare core raises the mark, which writes off its debt.
- A heavy guest that ran beside a lighter one on a spare core gets a limited head start when others wake.

### Setting a shortest slice
A real hypervisor doesn't switch to a guest for a few microseconds. With `Host { cores: 1, shortest_slice: 500us }`, a vCPU whose credit would cut its slice to less than 500 us is offered exactly 500. It may then use more than its credit, and nothing is carried over for that. The setting is from 1 us, which is the default and has no effect, up to the host's `slice`.

- A slice is still shorter if the period ends sooner, **or if the vCPU's cap has less left.** It's then offered just what's left, so capped guests can still get slivers.
- The limit is on what's offered. An action may use less, or nothing, and is charged just what it reports.
- Under fair the setting is accepted but changes nothing, since only a cap or the period's end cuts a slice short there.
- Under credit, who gains depends on the whole host, so run yours with and without the setting. On one core, if every vCPU is busy and has no cap, one gains exactly if it gets a slice that's longer than the credit that it has left. With spare time that rule doesn't hold, and it doesn't always help to be declared first. The same ones can lose in every period, and **a vCPU with less credit than the shortest slice may never run at all,** which shows as steal.

### Ranges, and what panics
The ranges of weights, caps, counts and times are checked at run time, where you build them, and one that's out of range panics. For a number from outside, use `Weight.of`, `Count.of`, `Length.of` or `Percent.of`, which return none. A `Cap` has no `of`, so check a fraction first: its numerator is from 0 to its denominator, which is at least 1. Likewise, check that a host's `shortest_slice` is no more than its `slice`. `split` panics if it has no weights or a negative total, and `total` and `period_table` do if there's no such vCPU.

### How long a run takes
Choosing each slice looks at every vCPU and core. One simulated minute of 256 vCPUs on 64 cores takes about 5 s, and one simulated second of 2,048 on 256 takes about 2 s. Fair takes about a third longer. A host twice that size takes four times as long.

### Where the proofs stop
- The rules are about runs that end. It isn't proved that a run ends, or that the package never panics during one. A run waits as long as an action does.
- The proofs start from the list of vCPUs, and end at the one line that calls an action, in `call_action`. It's only tested that the list that `declare` returned is the one that's used, that this line gives the slice to the right vCPU's action and passes back its answer unchanged, and that no other line calls an action.
- An action may start a run of its own, but then only the rules that `is_sound` covers (below) are proved.
- `run` takes your code, so `stet prove` says that its claims are proved "only for the closures and arguments that this program passes". Here those are the demo's and the scripts'. The scheduler behind it is proved for any answer that an action gives, but Stet doesn't carry that over to your program by itself. To have the report's rules proved of the code that you ship, put this on your function that calls `run`, as test/importer.sh does. It needs no proof steps.

  ```stet
  claim if succeeds { vcpusched.is_sound(result, host, periods) }
  ```
  That covers the caps, the credits, the limit on used time plus steal, and the number of periods, going by the weights and caps that the report lists. The other claims are about the package's private functions, and `stet prove deps` proves them again for the package's own code.
