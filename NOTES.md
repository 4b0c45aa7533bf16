# Notes

## Rules that must always hold
These hold under either policy, unless they name one.
1. A capped vCPU never uses more than its cap's fraction of a period, rounded down to whole microseconds.
2. The credits of a period add up to exactly the time that the cores have in it, and remainders go to the earliest declared vCPUs.
3. Each vCPU's share is within one microsecond of its exact proportion by weight.
4. No vCPU runs on two cores at once, and no core runs two vCPUs at once.
5. A free core runs the ready vCPU that has the most credit, or under fair the lowest level, and never idles while one is ready.
6. A vCPU whose action fails is reported and never runs again, and the others carry on.
7. Under fair on one core, take any two uncapped vCPUs that always use their whole slice and never wait. Neither's total time gets ahead of its proportion to the other's, by weight, by more than one slice, plus one microsecond for each period run.
8. A vCPU's used time and steal time never add up to more than the period, and no steal is counted while a core is idle.
9. No slice is offered that's shorter than the host's shortest, unless it runs to the period's end, or is all that the vCPU's cap has left.
10. A debt is below 0 only under fair on several cores, and only after a period that its vCPU spent wholly running or kept waiting, so that its used time and steal add up to the period. It's never further below 0 than the time from the run's start to that period's end, nor than one slice for each declared vCPU. That count includes the vCPUs that are parked or capped at 0, and a slice that's longer than the period counts as one period.

## Other rules
- Every slice counts toward its period's mark, even one that used nothing or failed.
- A debt below 0 is rounded down too, so -2.5 becomes -3.
- A remainder goes to the earliest declared even if its share was whole, so `split([2, 1, 1], 2us)` gives 2, 0 and 0.
- Actions are called one at a time, in the order that their slices start, so a run is repeatable if its actions are.
- Once a run is canceled, it calls no more actions.
- A wait can last into later periods.
- When an action fails or reports a negative time, its core is free at once.
- A run ends with the period in which its last vCPU is parked.
- A weight is at least 1. A cap of 0 means that the vCPU never runs, and not that it has no cap.
- Periods and cores are numbered from 0. Names are only labels, and may repeat.
