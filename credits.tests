test split {
  [1], 30_000            => [30_000]
  [256, 512, 256], 1_000 => [250, 500, 250]
  [1, 1, 1], 11          => [4, 4, 3]
  [1, 2], 0              => [0, 0]
  [1, 1, 1], 2           => [1, 1, 0]
}

test "a remainder goes to the earliest weight, and not to the largest fraction" {
  expect split([1, 9], 1) == [1, 0]
  expect split([2, 1, 1], 2) == [2, 0, 0]
}

test "a weight of 0 gets no remainder" { expect split([0, 1, 0, 1, 1], 5) == [0, 2, 0, 2, 1] }

test "the largest weights and totals don't overflow" {
  most = Int.max_value()
  expect split([most, most, most], most) == [most / 3 + 1, most / 3, most / 3]
  expect split([most, 1], most) == [most, 0]
}

test "a cap's allowance is rounded down" {
  expect Cap.percent(25).allowance(30_000) == 7_500
  expect Cap { numerator: 2, denominator: 3 }.allowance(1_000) == 666
  expect Cap.percent(1).allowance(99) == 0
  expect Cap.percent(0).allowance(30_000) == 0
  expect Cap.percent(100).allowance(30_000) == 30_000
}

test "the finest cap of the longest period doesn't overflow" {
  most = Int.max_value()
  expect Cap { numerator: most - 1, denominator: most }.allowance(most) == most - 1
}
