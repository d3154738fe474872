import ./helpers { ana, april_bill, ben, cy, day, everyone, house_with, large, tenancy }
import ./house { Amount, BillKind, Money, unsaved }
import ./sketches { HouseSketch }
import ./split { split }

fn balances_in(house: House) -> List<Int> {
  balances_of(house, house.bills.map(bill => Frozen.of(split(house, bill))))
}

test "whoever paid a bill is owed the others' shares, less what's been repaid" {
  bills = [april_bill(:rent, 1000, paid_by: ana), april_bill(:usage, 90, paid_by: cy)]
  var house = house_with(everyone(), bills: bills)
  expect balances_in(house) == [47_000, -33_000, -14_000, 0]
  house.repayments.push(Repayment {
    id: 99,
    from: :housemate(ben),
    to: :housemate(ana),
    amount: 300,
    day: day("05-01"),
  })

  expect balances_in(house) == [17_000, -3000, -14_000, 0]
}

test "a bill that no one person paid leaves nobody owed" {
  expect balances_in(house_with(everyone(), bills: [april_bill(:rent, 1000)])) == [0, 0, 0, 0]
}

test "the landlord owes for the days before anyone moved in" {
  house =
    house_with([tenancy(ana, large, first: "04-11")], bills: [april_bill(:usage, 90, paid_by: ana)])
  expect balances_in(house) == [3000, 0, 0, -3000]
}

test "each transfer that's recorded as repaid counts toward settling, and the last leaves all even" (
  sketch: HouseSketch,
  paid: List<(BillKind, Amount, u8)>,
) {
  people = sketch.house().people
  if people.is_empty() { return }
  bills = paid.map(
    ((kind, amount, person)) => april_bill(kind, amount, paid_by: people[person % people.size].id)
  )
  var house = sketch.house(bills: bills)
  var owed = balances_in(house).sum(balance => max(balance, 0))
  for transfer in transfers_to_settle(balances_in(house)) {
    house.repayments.push(Repayment {
      id: unsaved,
      from: house.payers()[transfer.from],
      to: house.payers()[transfer.to],
      amount: Money.units(transfer.cents),
      day: day("05-01"),
    })

    owed -= transfer.cents
    expect balances_in(house).sum(balance => max(balance, 0)) == owed
  }

  expect balances_in(house) == List.filled(people.size + 1, 0)
}

expect transfers_to_settle([0, 0]) == []

expect transfers_to_settle([-2, 7, -8, 3]).map(it => (it.from, it.to, it.cents))
  == [(0, 1, 2), (2, 1, 5), (2, 3, 3)]

test "settling takes fewer transfers than there are payers" (drawn: List<i32>) {
  others = drawn.map(it => Int(it))
  expect transfers_to_settle(others + [-others.sum()]).size <= others.size
}

test "transfers can be paid in any order, and each takes just itself off the list" (
  drawn: List<i8>,
  picks: List<u8>,
) {
  var balances = drawn.map(it => Int(it))
  balances.push(-balances.sum())
  var unpaid = transfers_to_settle(balances)
  for pick in picks {
    if unpaid.is_empty() { break }
    paid = unpaid.remove(pick % unpaid.size)
    balances[paid.from] += paid.cents
    balances[paid.to] -= paid.cents
    expect transfers_to_settle(balances) == unpaid
  }
}
