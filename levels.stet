// The arithmetic of the fair policy. Times here are whole microseconds.

must only panic explicitly

import ./credits { Weight }

// The exact fraction `time / weight`. Two levels can be equally high without being `==`.
pub data Level { time: Int, weight: Weight }

pub const zero = Level { time: 0, weight: 1 }

pub fn Level.is_below(self, other: Level) -> Bool {
  claim result == (@time * other.weight < other.time * @weight)

  i128(@time) * other.weight < i128(other.time) * @weight
}

pub fn higher(a: Level, b: Level) -> Level {
  if a.is_below(b) { b } else { a }
}

// The time that this level has above `mark`, which is what a vCPU owes when a period ends. It's
// negative for a level below the mark, but never less than `floor`.
pub fn Level.debt_above(self, mark: Level, floor: Int) -> Int {
  proved require mark.time >= 0

  claim floor <= result <= max(@time, floor)
  claim is_debt(result, @time, @weight, mark, floor)

  excess = i128(@time) * mark.weight - i128(mark.time) * @weight
  if excess > i128(floor) * mark.weight { Int(excess.floor_div(mark.weight)) } else { floor }
}

// Whether `debt` is `time` less `mark` times `weight`, rounded down, or `floor` if that's more.
pub spec fn is_debt(debt: Int, time: Int, weight: Int, mark: Level, floor: Int) -> Bool {
  debt >= floor
    and (debt == floor or mark.time * weight <= (time - debt) * mark.weight)
    and (time - debt - 1) * mark.weight < mark.time * weight
}
