// The arithmetic of a period: how its core time is split by weight, and how much of it a cap
// allows. Times here are whole microseconds.

// A vCPU's share of the credits is its weight over the sum of the weights.
pub type Weight = Int where it >= 1

// Splits `total` in proportion to `weights`. Each share is rounded down, and what that leaves over
// goes to the earliest weights, one microsecond each.
pub fn split(weights: [Weight], total: Int) -> List<Int> {
  require not weights.is_empty(), total >= 0

  claim result.size == weights.size and result.sum() == total
  claim every share in result { 0 <= share <= total }

  // Each share is within one of its exact proportion, total * weight / weights.sum().
  claim every i, share in result {
    (share - 1) * weights.sum() <= total * weights[i] < (share + 1) * weights.sum()
  }

  // A share only gets a remainder if every earlier one did.
  claim every i in 0..result.size {
    every earlier in 0..i {
      if result[i] * weights.sum() > total * weights[i] {
        result[earlier] * weights.sum() > total * weights[earlier]
      }
    }
  }

  var whole: i128 = 0
  for weight in weights { whole += weight }

  var shares = List<Int>(), left_over = total
  for at, weight in weights {
    invariant shares.size == at and left_over == total - shares.sum()
    invariant shares.sum() * whole <= total * weights[..at].sum()
    invariant total * weights[..at].sum() <= shares.sum() * whole + at * (whole - 1)
    invariant every i, share in shares { share * whole <= total * weights[i] < (share + 1) * whole }

    share = Int(i128(total) * weight / whole)
    shares.push(share)
    left_over -= share
  }

  for i in 0..left_over { shares[i] += 1 }
  shares
}
