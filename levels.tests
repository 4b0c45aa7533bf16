const heaviest = Int.max_value()

fn level(time: Int, weight: Weight) -> Level { Level { time, weight } }

test "equal fractions are equally high" {
  expect not level(1, 3).is_below(level(2, 6)) and not level(2, 6).is_below(level(1, 3))
  expect not lowest.is_below(level(0, 5))
}

test "levels are told apart at the largest times and weights" {
  time = each(1, 1 << 60)
  expect level(time, heaviest).is_below(level(time, heaviest - 1))
  expect level(time - 1, heaviest).is_below(level(time, heaviest))
  expect not level(time, 1).is_below(level(time, heaviest))
}

test "a debt is rounded down, and is never below 0" {
  expect level(8_000, 1).debt_above(level(21_000, 3)) == 1_000
  expect level(10, 2).debt_above(level(10, 3)) == 3
  expect level(10, 2).debt_above(level(6, 1)) == 0
  expect level(10, 2).debt_above(lowest) == 10
}

test "a debt is exact at the largest times and weights" {
  expect level(1 << 60, 1).debt_above(level(1, heaviest)) == (1 << 60) - 1
  expect level(1 << 60, heaviest).debt_above(level(1 << 60, 1)) == 0
  expect level(1 << 60, heaviest).debt_above(level(1 << 59, heaviest - 1)) == (1 << 59) - 1
}
