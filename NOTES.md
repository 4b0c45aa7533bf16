# Notes

## Rules that must always hold
These hold under either policy, unless they name one.
1. A capped vCPU never uses more than its cap's fraction of a period, rounded down to whole microseconds.
2. The credits of a period add up to exactly the time that the cores have in it, and remainders go to the earliest declared vCPUs.
3. Each vCPU's share is within one microsecond of its exact proportion by weight.
4. No vCPU runs on two cores at once, and no core runs two vCPUs at once.
5. A free core runs the ready vCPU that has the most credit, or under fair the lowest level, and never idles while one is ready.
6. A vCPU whose action fails is reported and never runs again, and the others carry on.
7. Under fair on one core, take any two uncapped vCPUs that always use their whole slice and never wait. Neither's total time gets ahead of its proportion to the other's, by weight, by more than one slice, plus one microsecond for each period run.
8. A vCPU's used time and steal time never add up to more than the period, and no steal is counted while a core is idle.
9. No slice is offered that's shorter than the host's shortest, unless it runs to the period's end, or is all that the vCPU's cap has left.
10. A host that doesn't set a shortest slice is scheduled and reported as if there were no such setting.
11. Under fair, a vCPU's debt is below 0 only after a period that it spent wholly running or kept waiting, so that its used time and steal add up to the period. It's never further below 0 than one slice for each declared vCPU, nor than the time from the run's start to that period's end. For this, a slice that's longer than the period counts as one period.
12. Under credit, and on one core, no debt is ever below 0.

## Other rules
- A host's policy is credit unless it chooses fair. Credits are handed out and reported under both.
- Under credit, nothing carries over from one period to the next, and spare time is shared equally.
- A host's shortest slice is from 1 us, which is the default, up to its slice. Building a host with any other panics.
- Where a vCPU's credit would cut its slice to less than the shortest, it's offered exactly the shortest, unless its cap or the period runs out sooner. It may then use more than its credit. An action may still use less than the shortest, and is charged just what it reports.
- A vCPU whose cap has less left than the shortest slice is offered just what's left. So under fair, where only a cap or the period's end cuts a slice short, the setting changes nothing.
- Under fair, a vCPU's level is its debt plus its used time in this period, divided by its weight, as an exact fraction. Debts start at 0, and a level can be negative. Credit never cuts a slice short.
- A period's mark is the highest level at which any of its slices began, even one that used nothing or failed, or 0 if it had none or that's below 0. When it ends, each debt becomes the debt plus the used time, less the mark times the weight, rounded down, so -2.5 becomes -3. It stops at the limit in rule 11 if its vCPU spent the whole period running or kept waiting, and otherwise at 0, even if it was below 0 before.
- That limit counts every declared vCPU, even one that's parked or capped at 0.
- Steal is the time for which a vCPU was ready but had no core. A stretch of it doesn't count if it ends in a slice that's answered as idle. It does if the slice only waits, or gets the vCPU parked.
- A period's end cuts a stretch of steal in two, and the earlier part always counts, in that period.
- If vCPUs tie for the most credit or the lowest level, the earliest declared runs. It gets the free core with the lowest number.
- A remainder goes to the earliest declared even if its share was whole, so `split([2, 1, 1], 2us)` gives 2, 0 and 0.
- Actions are called one at a time, in the order that their slices start, so a run is repeatable if its actions are.
- Once a run is canceled, it calls no more actions and gives no report.
- A vCPU is ready unless it's running, waiting, idle, parked or at its cap. A wait can last into later periods.
- A vCPU that's capped or waiting still gets its full share of credits. One that's parked gets none from the next period on.
- A run ends with the period in which its last vCPU is parked.
- A weight is at least 1. A cap of 0 means that the vCPU never runs, and not that it has no cap.
- An action that fails or reports a negative time is charged nothing, and its core is free at once. One that reports more than its slice is charged the whole slice.
- Periods and cores are numbered from 0. Names are only labels, and may repeat.
- The tables round percentages down to a tenth.
