# vcpusched

A Stet package for trying out a scheduling policy before you deploy it. You declare a host's cores and its virtual CPUs, each with a weight, an optional cap and a work action. It runs the actions on simulated cores under the policy that you choose, and reports what each vCPU used and how long it was kept waiting.

Add it to a program with `stet add DIR local/vcpusched`, where DIR is this folder, and write `may use tasks`, indented, below its entry in your package.stet.

```stet
import local/vcpusched { Cap, Fault, Host, Outcome, TimeSlice, Vcpu }

fn compute(slice: TimeSlice) -> Outcome { Outcome { used: slice.length } }

// Waits 2 ms for a disk after each slice, until the disk dies.
fn read_disk(slice: TimeSlice) -> Outcome fails Fault {
  if slice.period == 5 { fail Fault { reason: "the disk died" } }
  Outcome { used: slice.length, wait: 2ms }
}

fn main() {
  report = vcpusched.run(Host { cores: 2 }, 10, () => [
    Vcpu { name: "web", weight: 2, work: compute },
    Vcpu { name: "batch", weight: 1, cap: Cap.percent(25), work: compute },
    Vcpu { name: "backup", weight: 1, work: read_disk },
  ])

  Console.print("{report}")
}
```
```text
vCPU    weight    cap  credit us  used us  steal us    load  peak us  parked
web          2      -    340,000  300,000         0  100.0%   30,000  -
batch        1  25.0%    170,000   75,000    20,000   25.0%    7,500  -
backup       1      -     90,000   50,000     1,000   16.6%   10,000  in period 5, failed: the disk died

core  busy us  idle us    load
   0  300,000        0  100.0%
   1  125,000  175,000   41.6%
```

demo/main.stet has guests that queue for one simulated disk. Run it with `stet run demo/main.stet`.

## How it schedules
- `run(host, periods, declare)` simulates that many accounting periods. A period is 30 ms and a slice at most 1 ms, unless the `Host` sets `period` or `slice`. It can also set a [`shortest_slice`](#setting-a-shortest-slice).
- Each period's core time is handed out as credits by weight. `split(weights, total)` gives that split by itself.
- The host's `policy` says who gets a free core. Ties go to the earliest declared, and all the other rules are the same under both.
  - `:credit` is the default. It runs the ready vCPU with the most credit left. A slice is cut short where the vCPU's credit, its cap or the period runs out, though credit never cuts it below the shortest slice. Time that nobody with credit wants goes to those without, up to their caps.
  - `:fair`, as in `Host { cores: 2, policy: :fair }`, runs the ready vCPU with the lowest *level*. That's its debt plus the time that it has used in this period, divided by its weight. Only its cap or the period's end cuts a slice short. Credits are reported, but decide nothing.
- Under fair, debts start at 0. A period's *mark* is the highest level at which any of its slices began, and is never below 0. When the period ends, each vCPU's debt becomes its debt plus its used time, less the mark times its weight, rounded down.
  - If the vCPU was running or kept waiting for the whole period, so that its used time and steal add up to the period, that debt may be below 0. This *head start* is at most one slice for each declared vCPU, and at most the length of the run so far. A slice that's longer than the period counts as one period here.
  - Any other vCPU's new debt is never below 0, even if its old one was. So nobody saves up by being idle, waiting or capped.
- A cap is a fraction of one period, such as `Cap.percent(25)` or `Cap { numerator: 1, denominator: 3 }`.
- An action returns the time that it `used`, and how long it then has to `wait` off its core. If both are 0, it's idle for the rest of the period.
- An action may use your ports and wait on them. Only what it reports counts as simulated time. Keep any state that it needs behind a port, as the demo does.
- A vCPU is parked if its action fails with a `Fault`, or reports a negative time or more than its slice.
- A panic in an action isn't caught, so it ends the run with no report. To have it park just that vCPU, `import tasks` and have the action call `tasks.isolated(() => work(slice)) catch tasks.StopReport(stop) { fail Fault { reason: "{stop}" } }`. That works whether or not `work` can fail, and a failure keeps its own reason. But Stet can't contain a panic inside a method that edits a shared port's state, so one there still ends the program.
- A run fails if it has no vCPUs, has over 36,000 years of core time, or is canceled.

A `Report` has the figures as data, such as `periods[p][v].used`, `total(v).steal` and `vcpus[v].parking`, and as text in `vcpu_table()`, `period_table(v)` and `core_table()`.

*Steal* is how long a vCPU was ready but had no core, so it leaves out time spent running, waiting, idle, parked or at its cap. A stretch of it doesn't count if it ends in a slice that the action answers as idle. But the part before a period's end always counts, so under either policy, an idle guest that isn't asked in a period shows steal for it.

Choosing each slice looks at every vCPU and core. One simulated minute of 256 vCPUs on 64 cores takes about 5 s, and one simulated second of 2,048 on 256 takes about 2 s. Fair takes about a third longer. A host twice that size takes four times as long.

## Comparing the policies
Here two busy guests and an idle one share one core for 100 periods.

| Guest | Weight | Load under credit | Steal under credit | Load under fair | Steal under fair |
|-|-:|-:|-:|-:|-:|
| busy | 1 | 44.5% | 1,662.5 ms | 25.0% | 2,250 ms |
| busy | 3 | 55.4% | 1,337.5 ms | 75.0% | 750 ms |
| idle | 12 | 0.0% | 0 | 0.0% | 0 |

Credit shares the idle guest's time equally, and fair shares it by weight.

### Where credit departs from the weights
Weights decide the credits exactly, but a busy vCPU isn't sure to get the time that it has credit for. Nothing carries over, so any shortfall comes again in every period.
- Long slices favor the earliest declared. With `slice: 30ms`, three equal vCPUs on two cores use 30, 20 and 10 ms of each period. With 1 ms slices, each uses 20.
- A vCPU with little credit waits until the others have less, and then the period may be nearly over. On 16 cores, beside 16 vCPUs of weight 256, one of weight 8 has 935 us of credit and uses 59. With `slice: 100us` it uses 900.
- Credit that one vCPU can't use is shared equally among the others. On two cores, weights of 1,000, 100 and 1 use 30, 18 and 12 ms.

### Where fair departs from the weights
On one core, busy vCPUs with no cap keep to their weights over a run, to within the bound that's proved below. A single period can be uneven. On several cores no bound is proved, but when every vCPU is busy and has no cap, tests find that each stays close to its share over a run, with long slices too. It's within one slice, plus a microsecond for each period, times the number of vCPUs. These departures remain.
- A vCPU can't use more than one core, however heavy it is. On two cores, weights of 10, 3 and 1 get 100%, 75% and 25% of a core, so only the last two are in proportion.
- A heavy guest can fall behind before it has a head start, and that time isn't made up. On two cores with `slice: 30ms`, weights of 1, 1, 1 and 4 give the last nothing in period 0, and a whole core from then on.
- **A heavy guest loses its head start in any period that it spends partly waiting or at its cap,** and beside many light guests it can get far less than under credit. Take one of weight 60, declared after 60 busy ones of weight 1, on two cores for 100 periods. If it's busy, it gets 99% of a core. If it waits 1 ms after each slice, it gets 17.9%, where credit gives it 50%. If it's busy but capped at 90%, it gets 79.2%, where credit gives it 90%.
- While there's a core for each ready vCPU, weights make no difference. Alone on two cores, weights of 1 and 3 both get 100%.
- That time is only partly paid back, since a light vCPU that runs on a spare core raises the mark, which writes off its debt. On two cores, beside two guests of weight 12 that are capped at 50%, weights of 1 and 3 get 36.7% and 63.2%, and not 25% and 75%. The capped ones finish early in each period, and leave them a core each.
- A heavy guest that ran beside a lighter one on a spare core gets a limited head start when others wake. Say that weights of 1 and 2 have two cores to themselves for 10 periods, and then two more guests of weight 2 wake. The heavy one starts 4 ms ahead, which is a slice for each of the four. In that period it uses 20 ms, and the two that woke use 16 each.

## Setting a shortest slice
A real hypervisor doesn't switch to a guest for a few microseconds. With `Host { cores: 1, shortest_slice: 500us }`, a vCPU whose credit would cut its slice to less than 500 us is offered exactly 500. It may then use more than its credit, and nothing is carried over for that. The setting is from 1 us, which is the default and has no effect, up to the host's `slice`.

- A slice is still shorter if the period ends sooner, **or if the vCPU's cap has less left.** It's then offered just what's left, so capped guests can still get slivers. Alone on that host, a busy vCPU that's capped at 4% is offered 1,000 us and then 200, and one that's capped at 1,001/30,000 is offered 1,000 and then 1.
- The limit is on what's offered. An action may use less, or nothing, and is charged just what it reports.
- Under fair the setting is accepted but changes nothing, since only a cap or the period's end cuts a slice short there.

### Who gains and who loses
Under credit, that depends on the whole host, so run yours with and without the setting. In both tables the vCPUs share one core, and times are microseconds in each period.

**On one core, if every vCPU is busy and has no cap,** there's no spare time, and without the setting each uses just its credit. With it, a vCPU gains exactly if it gets a slice that's longer than the credit that it has left. The period then ends before some others have spent theirs, and they lose. A light vCPU can gain or lose.

| Weights | Shortest slice | Used without it | Used with it |
|-|-:|-|-|
| 29 of 1 | 500 | 1,034 or 1,035 each | 1,500 for the first two, and 1,000 for the rest |
| 40 of 1 | 1,000 | 750 each | 1,000 for the first 30, and 0 for the last 10 |
| 49 and 1 | 1,000 | 29,400 and 600 | 29,000 and 1,000 |
| 99 and 1 | 1,000 | 29,700 and 300 | 30,000 and 0 |

**If there's spare time,** as there is when an idle or capped guest leaves credit unused, that rule doesn't hold. The busy vCPUs share that time anyway, so one that runs past its credit may only be taking its part early, and can still lose. Nor does it always help to be declared first. The earliest loses in the first three rows here, and gains in the last.

| Busy weights | Beside | Used without a shortest slice | Used with one of 1,000 |
|-|-|-|-|
| 1 and 3 | an idle guest of weight 12 | 13,375 and 16,625 | 13,000 and 17,000 |
| 1 and 1 | an idle guest of weight 5 | 15,286 and 14,714 | 15,000 and 15,000 |
| 1 and 1 | a busy guest of weight 5, capped at 20% | 12,286 and 11,714 | 12,000 and 12,000 |
| 1 and 1 | a busy guest of weight 5, capped at 10% | 13,714 and 13,286 | 14,000 and 13,000 |

Nothing carries over, so in all these cases the same ones lose in every period, and **a vCPU with less credit than the shortest slice may never run at all,** which shows as steal. Fair doesn't have that problem, since it carries debts over: there, each of the 40 equal vCPUs gets 3 ms in every four periods.

## What's proved
These hold for any host, either policy and any vCPUs, whatever times their actions report and whenever they fail, within the limits under [Where the proofs stop](#where-the-proofs-stop).

Of the report:
- It lists the vCPUs with the names, weights and caps that were declared.
- In every period, a capped vCPU's used time is at most its cap's fraction of the period, rounded down. A vCPU's used time and steal add up to no more than the period, and it has neither in a period after the one in which it's parked.
- In every period, the credits add up to exactly the cores' time. They're split by the declared weights among the vCPUs that weren't parked in an earlier period. Each share is within one microsecond of its exact proportion, and remainders go to the earliest. The same goes for `split`.
- A vCPU's used time in a period is the sum of the slices that it was charged for in it, and a core's busy time is the sum of those charged on it.
- A vCPU's steal in a period is the time that it was ready before each of its slices there, except those answered as idle, and before the period's end. Every core was busy for all of that time.
- It has as many periods as were asked for, or fewer only if every vCPU is parked.

Of the schedule:
- In the time that's charged, over the whole run, no vCPU is on two cores at once and no core has two vCPUs.
- Each slice goes to the ready vCPU with the most credit left, or under fair the lowest level, on the free core with the lowest number. No core idles while a vCPU is ready, up to the end of each period.
- A slice is the host's full `slice`, unless the vCPU's cap or the period runs out first. Under credit, one that starts with credit left also stops where that runs out, or at the shortest slice if that's later.
- No action is offered less than the shortest slice, unless that's all that's left of the period or of its vCPU's cap.
- A shortest slice of 1 us changes no slice's length.
- Under fair, the marks and debts follow the rules above exactly, and no weight or time makes them overflow.
- A debt is below 0 only after a period that its vCPU's used time and steal filled. It's never further below 0 than one slice or one period for each declared vCPU, or than the length of the run so far.
- On one core no debt is ever below 0, so nobody has a head start. Under credit, debts decide nothing.
- Under fair on one core, take a vCPU that has no cap, and has never waited, been idle or been parked. Another vCPU with k times its weight has used at most k times its time, plus one slice, plus one microsecond for each period so far.
- A period has no more slices than its microseconds times the number of vCPUs, so no answers can keep it calling actions for ever.
- For each slice, the chosen vCPU's action is called once, with that slice. The vCPU is charged the time that the action reports, and waits as long as it says, unless the answer parks it. Then it's charged nothing for a failure or a negative time, and the whole slice for reporting too much.
- A vCPU is parked exactly when its action fails, or reports a negative time or more than its slice. The final report says when and why, and the vCPU is never chosen again.
- A run is refused for having no vCPUs or too much core time exactly when it does. Its only other error is `:canceled`, when one of its checks for a cancel fails.

### Where the proofs stop
- The rules are about runs that end. It isn't proved that a run ends, or that the package never panics during one. A run waits as long as an action does.
- The proofs start from the list of vCPUs, and end at the one line that calls an action, in `call_action`. It's only tested that the list that `declare` returned is the one that's used, that this line gives the slice to the right vCPU's action and passes back its answer unchanged, and that no other line calls an action.
- An action may start a run of its own, but then only the rules that `is_sound` covers (below) are proved.
- `run` takes your code, so `stet prove` says that its claims are proved "only for the closures and arguments that this program passes". Here those are the demo's and the scripts'. The scheduler behind it is proved for any answer that an action gives, but Stet doesn't carry that over to your program by itself. To have the report's rules proved of the code that you ship, put this on your function that calls `run`, as test/importer.sh does. It needs no proof steps.

  ```stet
  claim if succeeds { vcpusched.is_sound(result, host, periods) }
  ```
  That covers the caps, the credits, the limit on used time plus steal, and the number of periods, going by the weights and caps that the report lists. The other claims are about the package's private functions, and `stet prove deps` proves them again for the package's own code.

## What's only tested
- That a check for a cancel fails only if there was one, and when a run checks: before each period, even one in which nothing runs, and after each action.
- `total`, `length` and the tables.
- That the shortest slice is 1 us unless it's set, and that one that's out of range is refused.
- That on several cores, fair gives busy vCPUs their shares by weight. That's tried with up to 4 cores and 12 vCPUs, and in the examples above.
- Who gains and who loses by a shortest slice.
- Disks that fail, runs that overlap, and an action that contains its own panic. A script builds the first example above, with panics contained as this page says.

Whole runs are tested too, under both policies and with and without a shortest slice, which covers the places where the proofs stop. Small ones are compared with a model that steps one microsecond at a time. Ones of a realistic size, with up to 300 vCPUs, weights up to a million and waits up to an hour, are audited slice by slice against the rules. Scripts run 2,048 vCPUs on 256 cores under credit, and a minute of 256 on 64 under each policy.

## What's checked at run time
The ranges of weights, caps, counts and times are checked at run time, where you build them, and one that's out of range panics. For a number from outside, use `Weight.of`, `Count.of`, `Length.of` or `Percent.of`, which return none. A `Cap` has no `of`, so check a fraction first: its numerator is from 0 to its denominator, which is at least 1. Likewise, check that a host's `shortest_slice` is no more than its `slice`. `split` panics if it has no weights or a negative total, and `total` and `period_table` do if there's no such vCPU.
