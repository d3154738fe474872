// Divides a whole number in proportion to some weights, so that nothing is lost to rounding.
import big { Integer, Nat }
import ./exact { nat, sum_of, values }

part proofs/apportion

// Each share is rounded down, and the units that are left go one at a time to whoever is furthest
// below their exact share. The earlier of two that tie goes first.
pub fn apportion(total: Size, weights: [Nat]) -> List<Size> {
  require weights.any(weight => not weight.is_zero())
  claim is_apportioned(result, total, values(weights))

  whole = sum_of(weights)
  spec (exact, one) = (values(weights), whole.value())
  prove one > 0
  var shares = List<Size>(), shortfalls = List<Integer>()
  for at, weight in weights {
    invariant shares.size == at and shortfalls.size == at
    invariant shortfalls.sum(it => it.value()) == total * exact[..at].sum() - shares.sum() * one
    invariant every i in 0..at { shortfalls[i].value() == shortfall(shares, total, exact, i) }
    invariant every i in 0..at { 0 <= shortfalls[i].value() < one }

    division = weight.mul(nat(total)).div_rem(whole) else never
    shares.push(Size(division.quotient.to_u64() else panic("a share is no more than the total")))
    shortfalls.push(division.remainder.to_integer())
  }

  while shares.sum() < total {
    invariant shares.size == weights.size and shortfalls.size == weights.size
    invariant shares.sum() <= total
      and shortfalls.sum(it => it.value()) == (total - shares.sum()) * one
    invariant every i in 0..weights.size {
      shortfalls[i].value() == shortfall(shares, total, exact, i)
    }

    invariant every i in 0..weights.size { -one < shortfalls[i].value() < one }
    invariant every i, a in shortfalls {
      every j, b in shortfalls {
        a.value() - b.value() < one or (a.value() - b.value() == one and j < i)
      }
    }

    next = position_of_largest(shortfalls)
    prove shortfalls[next].value() > 0
    shares[next] += 1
    shortfalls[next] = shortfalls[next].sub((copy whole).to_integer())
  }

  shares
}

fn position_of_largest(numbers: [Integer]) -> Size {
  require not numbers.is_empty()
  claim result < numbers.size
  claim every i, number in numbers {
    largest = numbers[result].value()
    number.value() < largest or (number.value() == largest and i >= result)
  }

  var best: Size = 0
  for i, number in numbers {
    if number.compare(numbers[best]) > 0 { best = i }
  }

  best
}

pub spec fn is_apportioned(shares: [Size], total: Size, weights: [Int]) -> Bool {
  shares.size == weights.size
    and shares.sum() == total
    and is_within_one(shares, total, weights)
    and is_even_handed(shares, total, weights)
    and every i, weight in weights { weight != 0 or shares[i] == 0 }
}

// How far a share is below its exact value, where `weights.sum()` stands for one unit.
pub spec fn shortfall(shares: [Size], total: Size, weights: [Int], i: Int) -> Int {
  total * weights[i] - shares[i] * weights.sum()
}

pub spec fn is_within_one(shares: [Size], total: Size, weights: [Int]) -> Bool {
  every i in 0..weights.size {
    -weights.sum() < shortfall(shares, total, weights, i) < weights.sum()
  }
}

// Moving a unit from one share to another would bring them no closer to their exact values.
pub spec fn is_even_handed(shares: [Size], total: Size, weights: [Int]) -> Bool {
  every i in 0..weights.size {
    every j in 0..weights.size {
      gap = shortfall(shares, total, weights, i) - shortfall(shares, total, weights, j)
      gap < weights.sum() or (gap == weights.sum() and j < i)
    }
  }
}

// Every share is its exact value rounded down, or one more. Nobody gets that one more ahead of
// someone who lost more by rounding down, or who lost as much and comes earlier.
pub proof fn odd_units_go_in_order(shares: [Size], total: Size, weights: [Int], i: Size, j: Size) {
  require is_apportioned(shares, total, weights) and i < weights.size and j < weights.size
  require weights.sum() > 0 and weights[i] >= 0 and weights[j] >= 0

  spec whole = weights.sum()
  spec (extra, lost) = (shares[i] - total * weights[i] / whole, total * weights[i] % whole)
  spec (other_extra, other_lost) =
    (shares[j] - total * weights[j] / whole, total * weights[j] % whole)
  claim extra == 0 or extra == 1
  claim if lost > other_lost or (lost == other_lost and i < j) { extra >= other_extra }
}
