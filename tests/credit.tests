// The cases that EXAMPLES.md gives under "Where credit departs from the weights".

import vcpusched { Host, Usage, Weight }
import ./helpers { all_busy }

// The credit and use of busy vCPUs with these weights, in the last of 10 periods.
fn last_usage(host: Host, weights: [Weight]) -> List<Usage> {
  report = vcpusched.run(host, 10, () => all_busy(weights))
  report.periods[9]
}

test "with long slices, equal vCPUs get the same unequal shares in every period" {
  expect last_usage(Host { cores: 2, slice: 30ms }, [1, 1, 1]).map(usage => usage.used)
    == [30ms, 20ms, 10ms]
  expect last_usage(Host { cores: 2 }, [1, 1, 1]).map(usage => usage.used) == [20ms, 20ms, 20ms]
}

test "a vCPU with less than a slice of credit waits until the period is nearly over" {
  weights = List.filled(16, Weight(256)) + [Weight(8)]
  expect last_usage(Host { cores: 16 }, weights)[16]
    == Usage { credit: 935us, used: 59us, steal: 29_941us }
  expect last_usage(Host { cores: 16, slice: 100us }, weights)[16].used == 900us
}

test "time that a vCPU can't use is shared equally, and not by weight" {
  expect last_usage(Host { cores: 2 }, [1_000, 100, 1]) == [
    Usage { credit: 54_496us, used: 30ms, steal: 0s },
    Usage { credit: 5_450us, used: 17_946us, steal: 12_054us },
    Usage { credit: 54us, used: 12_054us, steal: 17_946us },
  ]
}
