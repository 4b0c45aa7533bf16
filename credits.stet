// The arithmetic of a period: how its core time is split by weight, and how much of it a cap
// allows. Times here are whole microseconds.

must only panic explicitly

// A vCPU's share of the credits is its weight over the sum of the weights.
pub type Weight = Int where it >= 1

// A weight, or 0 for a vCPU that takes no part in a split.
pub type Stake = Int where it >= 0

// Whether `shares` add up to `total`, and divide it by `weights`. Only one list of shares does.
pub spec fn is_split(shares: [Int], weights: [Stake], total: Int) -> Bool {
  opaque

  shares.size == weights.size
    and shares.sum() == total
    and is_proportional(shares, weights, total)
    and has_remainders_first(shares, weights, total)
}

// Each share is within one of its exact proportion, total * weight / weights.sum(), and a weight of
// 0 gets nothing.
spec fn is_proportional(shares: [Int], weights: [Stake], total: Int) -> Bool {
  shares.size == weights.size and every i, share in shares {
    (share - 1) * weights.sum() <= total * weights[i] < (share + 1) * weights.sum()
      and (weights[i] > 0 or share == 0)
  }
}

// A share only gets a remainder if every earlier one that takes part did.
spec fn has_remainders_first(shares: [Int], weights: [Stake], total: Int) -> Bool {
  shares.size == weights.size and every i in 0..shares.size {
    every earlier in 0..i {
      if shares[i] * weights.sum() > total * weights[i] and weights[earlier] > 0 {
        shares[earlier] * weights.sum() > total * weights[earlier]
      }
    }
  }
}

// Splits `total` in proportion to `weights`. Each share is rounded down, and what that leaves over
// goes to the earliest weights that aren't 0, one microsecond each.
pub fn split(weights: [Stake], total: Int) -> List<Int> {
  proved require weights.any(weight => weight > 0), total >= 0

  claim is_split(result, weights, total)
  claim every i, share in result {
    0 <= share <= if weights[i] == 0 { 0 } else { total }
  }

  var whole: i128 = 0
  for weight in weights { whole += weight }

  var shares = List<Int>(), left_over = total
  for at, weight in weights {
    invariant shares.size == at and left_over == total - shares.sum()
    invariant shares.sum() * whole <= total * weights[..at].sum()
    invariant total * weights[..at].sum()
      <= (shares.sum() + weights[..at].count(each => each > 0)) * whole
    invariant every i, share in shares { share * whole <= total * weights[i] < (share + 1) * whole }

    prove weights[..at].sum() <= whole
    share = Int(i128(total) * weight / whole)
    shares.push(share)
    left_over -= share
  }

  spec rounded_down = shares
  for at, weight in weights {
    invariant shares.size == weights.size and left_over == total - shares.sum()
    invariant 0 <= left_over <= weights[at..].count(each => each > 0)
    invariant every i in 0..at {
      shares[i] == rounded_down[i] or (weights[i] > 0 and shares[i] == rounded_down[i] + 1)
    }

    invariant every i in 0..at {
      if weights[i] > 0 and shares[i] == rounded_down[i] { left_over == 0 }
    }

    invariant every i in 0..at {
      every earlier in 0..i {
        if shares[i] > rounded_down[i] and weights[earlier] > 0 {
          shares[earlier] > rounded_down[earlier]
        }
      }
    }

    if weight > 0 and left_over > 0 {
      shares[at] += 1
      left_over -= 1
    }
  }

  shares
}

// The most that a vCPU may run in a period, as a fraction of that period. It's never above 1, since
// a vCPU runs on one core at a time. A cap of 0 means that it never runs.
pub data Cap { numerator: Int, denominator: Int }
  where 0 <= numerator <= denominator and denominator >= 1

pub type Percent = Int where 0 <= it <= 100

pub fn Cap.percent(percent: Percent) -> Cap {
  claim result.numerator * 100 == percent * result.denominator

  Cap { numerator: percent, denominator: 100 }
}

// The cap's fraction of `period`, rounded down.
pub fn Cap.allowance(self, period: Int) -> Int {
  require period >= 0

  claim 0 <= result <= period
  claim result * @denominator <= period * @numerator < (result + 1) * @denominator

  period.mul_div(@numerator, @denominator, :floor) else never
}
