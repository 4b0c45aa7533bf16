const heaviest = Int.max_value()

fn level(time: Int, weight: Weight) -> Level { Level { time, weight } }

test "equal fractions are equally high" {
  expect not level(1, 3).is_below(level(2, 6)) and not level(2, 6).is_below(level(1, 3))
  expect not zero.is_below(level(0, 5))
}

test "levels are told apart at the largest times and weights" {
  time = each(1, 1 << 60)
  expect level(time, heaviest).is_below(level(time, heaviest - 1))
  expect level(time - 1, heaviest).is_below(level(time, heaviest))
  expect not level(time, 1).is_below(level(time, heaviest))
}

test "a debt is rounded down, and stops at 0 if that's its floor" {
  expect level(8_000, 1).debt_above(level(21_000, 3), 0) == 1_000
  expect level(10, 2).debt_above(level(10, 3), 0) == 3
  expect level(10, 2).debt_above(level(6, 1), 0) == 0
  expect level(10, 2).debt_above(zero, 0) == 10
}

test "a debt is exact at the largest times and weights" {
  expect level(1 << 60, 1).debt_above(level(1, heaviest), 0) == (1 << 60) - 1
  expect level(1 << 60, heaviest).debt_above(level(1 << 60, 1), 0) == 0
  expect level(1 << 60, heaviest).debt_above(level(1 << 59, heaviest - 1), 0) == (1 << 59) - 1
}

test "a debt below 0 is rounded down too, and stops at its floor" {
  expect level(0, 1).debt_above(level(5, 2), -10) == -3
  expect level(-4, 2).debt_above(zero, -10) == -4
  expect level(-4, 2).debt_above(level(4, 1), -10) == -10
  expect level(-4, 2).debt_above(zero, 0) == 0
}

test "levels and debts below 0 are exact at the largest times and weights" {
  deepest = -(1 << 60)
  expect level(deepest, heaviest - 1).is_below(level(deepest, heaviest))
  expect level(-1, heaviest).is_below(zero)
  expect level(deepest, heaviest).debt_above(level(1 << 60, 1), deepest) == deepest
  expect level(deepest + 2, 1).debt_above(level(1, heaviest), deepest) == deepest + 1
}
