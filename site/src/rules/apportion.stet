// Divides a whole number in proportion to some weights, so that nothing is lost to rounding.

// Each share is rounded down, and the units that are left go one at a time to whoever is furthest
// below their exact share. The earlier of two that tie goes first.
pub fn apportion(total: Size, weights: [Size]) -> List<Size> {
  require weights.sum() > 0
  claim result.size == weights.size and result.sum() == total
  claim is_within_one(result, total, weights)
  claim is_even_handed(result, total, weights)
  claim every i in 0..weights.size {
    if weights[i] == 0 { result[i] == 0 }
  }

  whole = weights.sum()
  var shares = List<Size>(), shortfalls = List<Int>()
  for at, weight in weights {
    invariant shares.size == at and shortfalls.size == at
    invariant shortfalls.sum() == total * weights[..at].sum() - shares.sum() * whole
    invariant every i in 0..at { shortfalls[i] == shortfall(shares, total, weights, i) }
    invariant every i in 0..at { 0 <= shortfalls[i] < whole }

    exact = i128(total) * weight
    shares.push(Size(exact / whole))
    shortfalls.push(Int(exact % whole))
  }

  while shares.sum() < total {
    invariant shares.size == weights.size and shortfalls.size == weights.size
    invariant shares.sum() <= total and shortfalls.sum() == (total - shares.sum()) * whole
    invariant every i in 0..weights.size { shortfalls[i] == shortfall(shares, total, weights, i) }
    invariant every i in 0..weights.size { -whole < shortfalls[i] < whole }
    invariant every i, a in shortfalls {
      every j, b in shortfalls { a - b < whole or (a - b == whole and j < i) }
    }

    next = position_of_largest(shortfalls)
    prove shortfalls[next] > 0
    shares[next] += 1
    shortfalls[next] -= whole
  }

  shares
}

fn position_of_largest(numbers: [Int]) -> Size {
  require not numbers.is_empty()
  claim result < numbers.size
  claim every i, number in numbers {
    number < numbers[result] or (number == numbers[result] and i >= result)
  }

  var best: Size = 0
  for i, number in numbers {
    if number > numbers[best] { best = i }
  }

  best
}

// How far a share is below its exact value, where `weights.sum()` stands for one unit.
pub spec fn shortfall(shares: [Size], total: Size, weights: [Size], i: Int) -> Int {
  total * weights[i] - shares[i] * weights.sum()
}

pub spec fn is_within_one(shares: [Size], total: Size, weights: [Size]) -> Bool {
  every i in 0..weights.size {
    -weights.sum() < shortfall(shares, total, weights, i) < weights.sum()
  }
}

// Moving a unit from one share to another would bring them no closer to their exact values.
pub spec fn is_even_handed(shares: [Size], total: Size, weights: [Size]) -> Bool {
  every i in 0..weights.size {
    every j in 0..weights.size {
      gap = shortfall(shares, total, weights, i) - shortfall(shares, total, weights, j)
      gap < weights.sum() or (gap == weights.sum() and j < i)
    }
  }
}

// If weight moves from one share to the others, that share doesn't grow, however it's rounded.
pub proof fn less_weight_is_no_more(
  total: Size,
  weights: [Size],
  shares: [Size],
  new_weights: [Size],
  new_shares: [Size],
  at: Size,
) {
  require at < weights.size
  require weights.size == shares.size == new_weights.size == new_shares.size
  require weights.sum() == new_weights.sum() and weights.sum() > 0
  require shares.sum() == total and is_even_handed(shares, total, weights)
  require new_shares.sum() == total and is_even_handed(new_shares, total, new_weights)
  require has_moved_from(at, weights, new_weights)
  claim new_shares[at] <= shares[at]

  prove if new_shares[at] > shares[at] {
    every i in 0..shares.size { new_shares[i] >= shares[i] }
  }
}

// The number at `at` is no larger than it was, and none of the others is smaller.
pub spec fn has_moved_from(at: Int, before: [Size], after: [Size]) -> Bool {
  every i in 0..before.size {
    if i == at { after[i] <= before[i] } else { after[i] >= before[i] }
  }
}
