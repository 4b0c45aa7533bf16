# Worked examples

These are the figures behind the warnings in [README.md](README.md), which explains the terms. Unless an example says otherwise, a period is 30 ms and a slice is 1 ms.

## Where credit departs from the weights
- Long slices favor the earliest declared. With `slice: 30ms`, three equal vCPUs on two cores use 30, 20 and 10 ms of each period. With 1 ms slices, each uses 20.
- A vCPU with little credit waits until the others have less, and then the period may be nearly over. On 16 cores, beside 16 vCPUs of weight 256, one of weight 8 has 935 us of credit and uses 59. With `slice: 100us` it uses 900.
- Credit that one vCPU can't use is shared equally among the others. On two cores, weights of 1,000, 100 and 1 use 30, 18 and 12 ms.

## Where fair departs from the weights
- A vCPU can't use more than one core, however heavy it is. On two cores, weights of 10, 3 and 1 get 100%, 75% and 25% of a core, so only the last two are in proportion.
- A heavy guest can fall behind before it has a head start, and that time isn't made up. On two cores with `slice: 30ms`, weights of 1, 1, 1 and 4 give the last nothing in period 0, and a whole core from then on.
- **A heavy guest loses its head start in any period that it spends partly waiting or at its cap,** and beside many light guests it can get far less than under credit. Take one of weight 60, declared after 60 busy ones of weight 1, on two cores for 100 periods. If it's busy, it gets 99% of a core. If it waits 1 ms after each slice, it gets 17.9%, where credit gives it 50%. If it's busy but capped at 90%, it gets 79.2%, where credit gives it 90%.
- While there's a core for each ready vCPU, weights make no difference. Alone on two cores, weights of 1 and 3 both get 100%.
- That time is only partly paid back, since a light vCPU that runs on a spare core raises the mark, which writes off its debt. On two cores, beside two guests of weight 12 that are capped at 50%, weights of 1 and 3 get 36.7% and 63.2%, and not 25% and 75%. The capped ones finish early in each period, and leave them a core each.
- A heavy guest that ran beside a lighter one on a spare core gets a limited head start when others wake. Say that weights of 1 and 2 have two cores to themselves for 10 periods, and then two more guests of weight 2 wake. The heavy one starts 4 ms ahead, which is a slice for each of the four. In that period it uses 20 ms, and the two that woke use 16 each.

## What a cap leaves of a shortest slice
Alone on a host with a shortest slice of 500 us, a busy vCPU that's capped at 4% is offered 1,000 us and then 200, and one that's capped at 1,001/30,000 is offered 1,000 and then 1.

## Who gains and who loses by a shortest slice
Under credit, that depends on the whole host, so run yours with and without the setting. In both tables the vCPUs share one core, and times are microseconds in each period.

**On one core, if every vCPU is busy and has no cap,** there's no spare time, and without the setting each uses just its credit. With it, a vCPU gains exactly if it gets a slice that's longer than the credit that it has left. The period then ends before some others have spent theirs, and they lose. A light vCPU can gain or lose.

| Weights | Shortest slice | Used without it | Used with it |
|-|-:|-|-|
| 29 of 1 | 500 | 1,034 or 1,035 each | 1,500 for the first two, and 1,000 for the rest |
| 40 of 1 | 1,000 | 750 each | 1,000 for the first 30, and 0 for the last 10 |
| 49 and 1 | 1,000 | 29,400 and 600 | 29,000 and 1,000 |
| 99 and 1 | 1,000 | 29,700 and 300 | 30,000 and 0 |

**If there's spare time,** as there is when an idle or capped guest leaves credit unused, that rule doesn't hold. The busy vCPUs share that time anyway, so one that runs past its credit may only be taking its part early, and can still lose. Nor does it always help to be declared first. The earliest loses in the first three rows here, and gains in the last.

| Busy weights | Beside | Used without a shortest slice | Used with one of 1,000 |
|-|-|-|-|
| 1 and 3 | an idle guest of weight 12 | 13,375 and 16,625 | 13,000 and 17,000 |
| 1 and 1 | an idle guest of weight 5 | 15,286 and 14,714 | 15,000 and 15,000 |
| 1 and 1 | a busy guest of weight 5, capped at 20% | 12,286 and 11,714 | 12,000 and 12,000 |
| 1 and 1 | a busy guest of weight 5, capped at 10% | 13,714 and 13,286 | 14,000 and 13,000 |

Nothing carries over, so in all these cases the same ones lose in every period, and **a vCPU with less credit than the shortest slice may never run at all,** which shows as steal. Fair doesn't have that problem, since it carries debts over: there, each of the 40 equal vCPUs gets 3 ms in every four periods.
