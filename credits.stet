// The arithmetic of a period: how its core time is split by weight, and how much of it a cap
// allows. Times here are whole microseconds.

// A vCPU's share of the credits is its weight over the sum of the weights.
pub type Weight = Int where it >= 1

// Splits `total` in proportion to `weights`. Each share is rounded down, and what that leaves over
// goes to the earliest weights, one microsecond each.
pub fn split(weights: [Weight], total: Int) -> List<Int> {
  require not weights.is_empty(), total >= 0

  claim result.size == weights.size and result.sum() == total
  claim every share in result { 0 <= share <= total }

  // Each share is within one of its exact proportion, total * weight / weights.sum().
  claim every i, share in result {
    (share - 1) * weights.sum() <= total * weights[i] < (share + 1) * weights.sum()
  }

  // A share only gets a remainder if every earlier one did.
  claim every i in 0..result.size {
    every earlier in 0..i {
      if result[i] * weights.sum() > total * weights[i] {
        result[earlier] * weights.sum() > total * weights[earlier]
      }
    }
  }

  var whole: i128 = 0
  for weight in weights { whole += weight }

  var shares = List<Int>(), left_over = total
  for at, weight in weights {
    invariant shares.size == at and left_over == total - shares.sum()
    invariant shares.sum() * whole <= total * weights[..at].sum()
    invariant total * weights[..at].sum() <= shares.sum() * whole + at * (whole - 1)
    invariant every i, share in shares { share * whole <= total * weights[i] < (share + 1) * whole }

    share = Int(i128(total) * weight / whole)
    shares.push(share)
    left_over -= share
  }

  for i in 0..left_over { shares[i] += 1 }
  shares
}

// The most that a vCPU may run in a period, as a fraction of that period. It's never above 1, since
// a vCPU runs on one core at a time. A cap of 0 means that it never runs.
pub data Cap { numerator: Int, denominator: Int }
  where 0 <= numerator <= denominator and denominator >= 1

pub type Percent = Int where 0 <= it <= 100

pub fn Cap.percent(percent: Percent) -> Cap {
  claim result.numerator * 100 == percent * result.denominator

  Cap { numerator: percent, denominator: 100 }
}

// The cap's fraction of `period`, rounded down.
pub fn Cap.allowance(self, period: Int) -> Int {
  require period >= 0

  claim 0 <= result <= period
  claim result * @denominator <= period * @numerator < (result + 1) * @denominator

  period.mul_div(@numerator, @denominator, :floor) else never
}
