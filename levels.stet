// The arithmetic of the fair policy. Times here are whole microseconds.

must only panic explicitly

import ./credits { Weight }

// The exact fraction `time / weight`. Two levels can be equally high without being `==`.
pub data Level { time: Int, weight: Weight } where time >= 0

pub const lowest = Level { time: 0, weight: 1 }

pub fn Level.is_below(self, other: Level) -> Bool {
  claim result == (@time * other.weight < other.time * @weight)

  i128(@time) * other.weight < i128(other.time) * @weight
}

pub fn higher(a: Level, b: Level) -> Level {
  if a.is_below(b) { b } else { a }
}

// The time that this level has above `mark`, which is what a vCPU owes when a period ends.
pub fn Level.debt_above(self, mark: Level) -> Int {
  claim 0 <= result <= @time
  claim is_debt(result, @time, @weight, mark)

  excess = i128(@time) * mark.weight - i128(mark.time) * @weight
  if excess > 0 { Int(excess / mark.weight) } else { 0 }
}

// Whether `debt` is `time` less `mark` times `weight`, rounded down, or 0 if that's negative.
pub spec fn is_debt(debt: Int, time: Int, weight: Int, mark: Level) -> Bool {
  debt >= 0
    and (debt == 0 or mark.time * weight <= (time - debt) * mark.weight)
    and (time - debt - 1) * mark.weight < mark.time * weight
}
