// Arithmetic on whole numbers that are too large for an Int.
import big { Nat }

pub spec fn values(numbers: [Nat]) -> [Int] { numbers.map(it => it.value()) }

pub fn nat(number: Size) -> Nat { Nat.from_u64(u64(number)) }

pub fn sum_of(numbers: [Nat]) -> Nat {
  claim result.value() == values(numbers).sum()

  var sum = Nat.zero()
  for number in numbers { sum = sum.add(number) }

  sum
}

pub fn add_each(edit totals: List<Nat>, more: [Nat]) {
  require totals.size == more.size
  claim totals.size == more.size
  claim values(totals).sum() == values(old totals).sum() + values(more).sum()
  claim every i in 0..more.size {
    totals[i].value() == (old totals)[i].value() + more[i].value()
  }

  for at, number in more { totals[at] = totals[at].add(number) }
}

pub fn multiplied(numbers: [Nat], factor: Nat) -> List<Nat> {
  claim result.size == numbers.size
  claim values(result).sum() == values(numbers).sum() * factor.value()
  claim every i, number in numbers { result[i].value() == number.value() * factor.value() }

  numbers.map(number => number.mul(factor))
}

// A number that each of these divides, apart from any zeros. One that repeats makes it no larger.
pub fn common_multiple(numbers: [Size]) -> Nat {
  claim result.value() > 0
  claim every number in numbers { number == 0 or result.value() % number == 0 }

  var multiple = nat(1), factors = List<Size>()
  for number in numbers {
    invariant every factor in factors { factor > 0 and multiple.value() % factor == 0 }

    if number == 0 or factors.has(number) { continue }

    multiple = multiple.mul(nat(number))
    factors.push(number)
  }

  multiple
}
