# Reviews

## 2027-01-07, after "Let a host set a shortest slice"
No bug was found in the scheduler. README.md is wrong in one place, and two known gaps are for the owner to decide. Unless it says otherwise, a case has the credit policy, one core, a period of 30 ms and a slice of 1 ms, its vCPUs are busy, and times are in microseconds.

### What was tried
All of it was through a separate program that imports the package.
- 4,000 random runs, against a model that was written for this review. Every slice, every period's credit, use and steal, and the figures in the vCPU and core tables agreed. The runs had both policies, shortest slices from 1 up to the slice, periods from 1 to 2^55, slices longer than the period, many ties, weights and cap denominators up to 2^63 - 1, and actions that idle, wait, fail, overrun or report a negative time.
- README.md's example, its table of shortest slices and its figures for fair, which all came out as written.
- The edges of the setting's range, a shortest slice longer than the period, no vCPUs, too much core time, a deadline during a run, a contained panic, `split` at its limits, and names that are empty, repeated, wide or hold a line break.
- Size. A minute of 256 vCPUs on 64 cores took about 4 s under either policy, a second of 2,048 on 256 took 2 s, and one of 4,096 on 512 took 8 s, as README.md says. An hour of 4 on 2 took under a second.

### Bugs
1. **README.md names the wrong winners from a shortest slice when there's spare time,** as there is beside an idle or capped guest. The ticket asks it to say who gains and who loses. The program's figures here follow the ticket, so it's the words that are wrong.
   - It says that "a vCPU gains if it gets a turn while it has some credit left, but less than the shortest slice". Take the ticket's case 3: weights 1 and 3 beside an idle guest of weight 12, with a shortest slice of 1,000. The first gets a turn at 6,000 with 875 of credit left, so it should gain. It **loses**, from 13,375 to 13,000.
   - It says that "among equals the earliest declared gain". Take two of weight 1 beside an idle guest of weight 5. With no shortest slice they use 15,286 and 14,714, and with 1,000 they use 15,000 each. So the earliest **loses** and the latest gains.

### For the owner to decide
1. **Capped vCPUs still get the slivers that the ticket set out to remove.** Its "must hold" 1 allows a short slice only at the period's end, and the program also allows one at the end of a cap. That's the open question in NOTES.md, and it can undo the whole setting.
   - Take the ticket's case 1, with each of the 29 vCPUs capped at 1/29. With a shortest slice of 500, under either policy, there are still 58 slices, and 29 of them are 34 long. None of those ends the period. It's the same with no shortest slice.
   - A vCPU that's capped at 1,001/30,000 is offered 1,000 and then 1.
2. **Under credit, a shortest slice can starve a healthy vCPU for the whole run.** It follows from the ticket's rules, and README.md warns of it. With a shortest slice of 1,000 on two cores, the last 20 of 80 equal guests get nothing, where each had 750 of a period. So does one of weight 8 beside four of weight 256, where it had 233.
