# Notes

## Open questions
- **Who gets a remainder?** SPEC.md says "the earliest declared CPUs", so each share is rounded down and the first few vCPUs get one more microsecond, even one whose share was already whole. That vCPU is then exactly one microsecond over its proportion, which we take to be "within one". So `split([2, 1, 1], 2us)` gives 2, 0 and 0. Passing over whole shares would give 1, 1 and 0.
- **Does credit carry over?** SPEC.md doesn't say. It doesn't: each period starts afresh, with neither savings nor debts. So a busy vCPU that gets less than its credit does so in every period, and can get as little as 6% of it on 16 cores (README.md, "Where use differs from weight"). Carrying the balance over would even that out, but would need a limit on what an idle vCPU can save.
- **Who gets time that's left over?** The ready vCPU that's least overdrawn, since it has the most credit. So spare time is shared equally, and a weight of 100 may get only 1.5 times what a weight of 1 does. It could be shared by weight instead.
- **What does a failed slice cost?** A failed action reports no time, so it's charged none, and its core is free at once.
- **Is a panic a failure?** SPEC.md parks a vCPU "whose action fails", which we take to mean with a `Fault`. A panic ends the whole run. The package could run every slice in `tasks.isolated` instead, but that adds about 0.4 us to each, and would also park whichever vCPU was running when the program ran out of memory.
- **What if an action reports more time than its slice had?** Charging that could break a cap. So it's charged the whole slice, and its vCPU is parked and reported with the time that it gave.
- **Who gets the credits once every vCPU is parked?** Nobody could, so the run ends with that period, and the report has fewer periods than were asked for.
- **How large a host has to be quick?** SPEC.md gives no sizes. Each slice looks at every vCPU and core, so a simulated minute of 2,048 vCPUs on 256 cores takes about two minutes. Heaps would be faster there, at the cost of more code and new proofs.

## Rules that must always hold
1. A capped vCPU never uses more than its cap's fraction of a period, rounded down to whole microseconds.
2. The credits of a period add up to exactly the time that the cores have in it, and remainders go to the earliest declared vCPUs.
3. Each vCPU's share is within one microsecond of its exact proportion by weight.
4. No vCPU runs on two cores at once, and no core runs two vCPUs at once.
5. A free core runs the ready vCPU that has the most credit, and never idles while one is ready.
6. A vCPU whose action fails is reported and never runs again, and the others carry on.

## Other rules
- If vCPUs tie for the most credit, the earliest declared runs. It gets the free core with the lowest number.
- Actions are called one at a time, in the order that their slices start, so a run is repeatable if its actions are.
- Once a run is canceled, it calls no more actions and gives no report.
- A vCPU is ready unless it's running, waiting, idle, parked or at its cap. A wait can last into later periods.
- A vCPU that's capped or waiting still gets its full share of credits. One that's parked gets none from the next period on.
- A weight is at least 1. A cap of 0 means that the vCPU never runs, and not that it has no cap.
- An action that reports a negative time is charged nothing.
- Periods and cores are numbered from 0. Names are only labels, and may repeat.
- The tables round percentages down to a tenth.
