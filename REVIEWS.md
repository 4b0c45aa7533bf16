# Reviews

## 2027-01-07, after "Let a host set a shortest slice"
No bug was found in the scheduler. README.md is wrong in one place, and two known gaps are for the owner to decide. Unless it says otherwise, a case has the credit policy, one core, a period of 30 ms and a slice of 1 ms, its vCPUs are busy, and times are in microseconds.

### What was tried
All of it was through a separate program that imports the package.
- 4,000 random runs, against a model that was written for this review. Every slice, every period's credit, use and steal, and the figures in the vCPU and core tables agreed. The runs had both policies, shortest slices from 1 up to the slice, periods from 1 to 2^55, slices longer than the period, many ties, weights and cap denominators up to 2^63 - 1, and actions that idle, wait, fail, overrun or report a negative time.
- README.md's example, its table of shortest slices and its figures for fair, which all came out as written.
- The edges of the setting's range, a shortest slice longer than the period, no vCPUs, too much core time, a deadline during a run, a contained panic, `split` at its limits, and names that are empty, repeated, wide or hold a line break.
- Size. A minute of 256 vCPUs on 64 cores took about 4 s under either policy, a second of 2,048 on 256 took 2 s, and one of 4,096 on 512 took 8 s, as README.md says. An hour of 4 on 2 took under a second.

### Bugs
1. **README.md names the wrong winners from a shortest slice when there's spare time,** as there is beside an idle or capped guest. The ticket asks it to say who gains and who loses. The program's figures here follow the ticket, so it's the words that are wrong.
   - It says that "a vCPU gains if it gets a turn while it has some credit left, but less than the shortest slice". Take the ticket's case 3: weights 1 and 3 beside an idle guest of weight 12, with a shortest slice of 1,000. The first gets a turn at 6,000 with 875 of credit left, so it should gain. It **loses**, from 13,375 to 13,000.
   - It says that "among equals the earliest declared gain". Take two of weight 1 beside an idle guest of weight 5. With no shortest slice they use 15,286 and 14,714, and with 1,000 they use 15,000 each. So the earliest **loses** and the latest gains.

### For the owner to decide
1. **Capped vCPUs still get the slivers that the ticket set out to remove.** Its "must hold" 1 allows a short slice only at the period's end, and the program also allows one at the end of a cap. That's the open question in NOTES.md, and it can undo the whole setting.
   - Take the ticket's case 1, with each of the 29 vCPUs capped at 1/29. With a shortest slice of 500, under either policy, there are still 58 slices, and 29 of them are 34 long. None of those ends the period. It's the same with no shortest slice.
   - A vCPU that's capped at 1,001/30,000 is offered 1,000 and then 1.
2. **Under credit, a shortest slice can starve a healthy vCPU for the whole run.** It follows from the ticket's rules, and README.md warns of it. With a shortest slice of 1,000 on two cores, the last 20 of 80 equal guests get nothing, where each had 750 of a period. So does one of weight 8 beside four of weight 256, where it had 233.

## 2027-01-07, a second review of the same code
No bug was found in the scheduler. README.md has two more faults, and two gaps are for the owner to decide. The first review's bug is still there. The cases have the same defaults as above.

### What was tried
All of it was through a separate program that imports the package, and in places that the first review left alone.
- README.md's directions, followed in a new project: adding the package, `stet prove deps`, a release, the `is_sound` claim over actions that fail or panic, the four `of` functions, and the line that contains a panic.
- Shares over long runs. 2,400 random hosts of busy vCPUs, with slices of 1, 10 and 30 ms, were compared with the exact shares by weight. 3,000 with capped, waiting and idle guests were searched for a starved vCPU, and none was found outside the case that README.md warns of.
- Actions that read real files until one is missing, that set their own time limit, or that replay a list of 2 million samples. 64 runs at once gave the same reports as one alone. 600 deadlines on the real clock, swept across a run, never got a vCPU parked.
- Terminal escapes in a name or a reason, an action that reports `forever`, and `split` of a million huge weights.
- Time and memory. A day of 4 vCPUs on 2 cores took 13 s and 335 MB. A period of 100 million slices, and 300,000 runs in a row, each stayed under 30 MB. Two extreme hosts were stopped after 100 s: 50,000 vCPUs on 4 cores, and 256 that each poll every microsecond. That's the cost for each slice that README.md gives, so it isn't listed as a bug.

### Bugs
1. **README.md's way to contain a panic doesn't compile for an action that can fail.** Those are the actions that the spec is about.
   - Take README.md's first example, import `tasks`, and wrap its own `read_disk` as it says: `tasks.isolated(() => read_disk(slice)) catch stop { fail Fault { reason: "{stop}" } }`.
   - It should build, and park "backup" in period 5 because the disk died. But `stet check` refuses it, with "not-printable: A `Fault | tasks.StopReport` can't be interpolated, because `Fault` has no text form". Following that error's first suggestion, `Fault is Shown`, is refused too, since the type isn't the importer's.
   - The same line builds around `compute`, which can't fail.
2. **README.md leaves out that long slices can make fair ignore the weights on several cores.** The ticket for fair asked it to "say where fair still departs from the weights on several cores". It says that there's no bound, but its three cases are all of a vCPU that already has a whole core, or of a core to spare, and it blames long slices only under credit. The figures follow that ticket's rules, so it's the words that fall short. These are under fair on two cores, for 1,000 periods, and no core is ever spare.
   - With a slice of 30 ms, weights of 1, 1, 1 and 4 get **50% of a core each**, where README.md leads one to expect 33%, 33%, 33% and 100%. It's the same with a last weight of 1,000, and after 100,000 periods. Declared first, the heavy one gets 99.9%.
   - With a slice of 10 ms, weights of 1, 1, 2 and 4 get 33.3%, 33.3%, 66.6% and **66.7%**, where their shares are 25%, 25%, 50% and 100%.

### For the owner to decide
1. **Should fair do that?** In both cases of bug 2, credit gives the heavy vCPU its whole core, so a team that changes to fair for the sake of its weights is worse off. With the default slice of 1 ms, the worst shortfall seen under fair was 4%.
2. **A guest that never has any work can show as kept waiting for the whole run.** It follows the ticket for steal, and README.md mentions it, but steal was added to tell those two apart. With a shortest slice of 1,000, an idle guest declared after 30 busy ones of the same weight has 3,000,000 of steal in 100 periods, which is all of the run, and looks just like a starved one. Under fair with no shortest slice, one after 40 busy ones has 780,000.
