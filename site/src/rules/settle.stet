// Who owes whom. Balances are in cents, in the order of `House.payers`, and are above zero for
// those who are owed.
import ./house { House, Payer, Repayment }
import ./split { Split }

part proofs/settle

pub fn balances_of(house: House, splits: [Frozen<Split>]) -> List<Int> {
  // Every cent that's owed is owed to someone.
  claim result.sum() == 0

  // Each is owed what they've laid out, less their shares and what's been paid back to them.
  claim result.size == house.people.size + 1
  claim if house.payers().all_distinct(it => it) {
    every at, payer in house.payers() {
      result[at]
        == bills_paid(payer, splits)
          - shares_charged(at, splits)
          + repaid_by(payer, house.repayments)
          - repaid_to(payer, house.repayments)
    }
  }

  payers = house.payers()
  var balances = List.filled(payers.size, 0)
  for done, split in splits {
    invariant if payers.all_distinct(it => it) {
      every at, payer in payers {
        balances[at] == bills_paid(payer, splits[..done]) - shares_charged(at, splits[..done])
      }
    }

    paid_by = split.bill.paid_by else continue
    add_bill(edit balances, split.value, position_of(:housemate(paid_by), payers))
  }

  spec billed = balances
  for done, repayment in house.repayments {
    invariant if payers.all_distinct(it => it) {
      every at, payer in payers {
        repaid = house.repayments[..done]
        balances[at] == billed[at] + repaid_by(payer, repaid) - repaid_to(payer, repaid)
      }
    }

    balances[position_of(repayment.from, payers)] += repayment.amount.units
    balances[position_of(repayment.to, payers)] -= repayment.amount.units
  }

  balances
}

// The page only opens and saves sound houses, so the claim above covers all that it shows.
pub proof fn sound_payers_are_distinct(house: House) {
  require house.is_sound()
  claim house.payers().all_distinct(it => it)
}

pub spec fn bills_paid(payer: Payer, splits: [Frozen<Split>]) -> Int {
  splits.sum(it => if payer is :housemate(id) and it.bill.paid_by == id {
    it.bill.amount.units
  } else {
    0
  })
}

// Everyone pays their own share of a bill that no one housemate paid, so it isn't counted.
pub spec fn shares_charged(at: Int, splits: [Frozen<Split>]) -> Int {
  splits.sum(it => if it.bill.paid_by is not none and it.shares.get(at) is some(share) {
    share.cents
  } else {
    0
  })
}

pub spec fn repaid_by(payer: Payer, repayments: [Repayment]) -> Int {
  repayments.sum(it => if it.from == payer { it.amount.units } else { 0 })
}

pub spec fn repaid_to(payer: Payer, repayments: [Repayment]) -> Int {
  repayments.sum(it => if it.to == payer { it.amount.units } else { 0 })
}

fn add_bill(edit balances: List<Int>, split: Split, paid_by: Size) {
  claim balances.size == (old balances).size and balances.sum() == (old balances).sum()
  claim every at, balance in old balances {
    paid = if at == paid_by { split.bill.amount.units } else { 0 }
    balances[at] == balance + paid - (split.shares.get(at)?.cents else 0)
  }

  balances[paid_by] += split.bill.amount.units
  for at, share in split.shares {
    invariant balances.sum()
      == (old balances).sum() + split.bill.amount.units - split.shares[..at].sum(it => it.cents)

    balances[at] -= share.cents
  }
}

fn position_of(payer: Payer, payers: [Payer]) -> Size {
  payers.find(payer) else panic("a sound house names only its own housemates")
}

// `from` and `to` are positions among the balances.
pub data Transfer { from: Size, to: Size, cents: Int }

// The first who still owes pays the first who's still owed. Going by the size of the balances would
// pair people differently once one transfer had been paid.
pub fn transfers_to_settle(balances: [Int]) -> List<Transfer> {
  require balances.sum() == 0
  claim never panics

  // Making these transfers leaves everyone even.
  claim every at, balance in balances { balance + net_sent(at, result) == 0 }
  claim every it in result { is_owed(balances, it) }
  claim is_in_order(result)
  claim result.is_empty() or result.size < balances.count(balance => balance != 0)

  var left: List<Int> = balances, transfers = List<Transfer>()
  while left.any(balance => balance != 0) {
    invariant left.sum() == 0
    invariant every at, balance in balances { balance + net_sent(at, transfers) == left[at] }
    invariant every at, balance in balances { min(balance, 0) <= left[at] <= max(balance, 0) }
    invariant every it in transfers { is_owed(balances, it) }
    invariant is_in_order(transfers)
    invariant every it in transfers {
      (left[it.from] == 0 or left[it.to] == 0)
        and (every at in 0..it.from { left[at] >= 0 })
        and (every at in 0..it.to { left[at] <= 0 })
    }

    invariant transfers.is_empty()
      or transfers.size + max(left.count(it => it != 0), 1) <= balances.count(it => it != 0)

    from = left.find_where(balance => balance < 0) else panic("the balances add up to zero")
    to = left.find_where(balance => balance > 0) else panic("the balances add up to zero")
    cents = -max(left[from], -left[to])
    left[from] += cents
    left[to] -= cents
    transfers.push(Transfer { from, to, cents })
  }

  transfers
}

// People pay by a list that they saw earlier, so paying any one transfer takes just that one off.
pub proof fn paying_one_leaves_the_others(before: [Int], after: [Int], paid: Size) {
  require before.sum() == 0 and after.sum() == 0 and after.size == before.size
  require paid < transfers_to_settle(before).size
  require every at, balance in before {
    after[at] == balance + net_sent(at, [transfers_to_settle(before)[paid]])
  }

  claim transfers_to_settle(after) == transfers_to_settle(before).without(paid)

  the_rest_settle(before, after, transfers_to_settle(before), paid)
  one_order_settles(after, transfers_to_settle(after), transfers_to_settle(before).without(paid))
}

pub spec fn is_owed(balances: [Int], it: Transfer) -> Bool {
  max(it.from, it.to) < balances.size and it.cents > 0 and balances[it.from] < 0 < balances[it.to]
}

// Neither those who pay nor those who are paid go backward, and no pair comes twice.
pub spec fn is_in_order(transfers: [Transfer]) -> Bool {
  every j, b in transfers {
    every a in transfers[..j] {
      a.from <= b.from and a.to <= b.to and (a.from < b.from or a.to < b.to)
    }
  }
}

pub spec fn net_sent(payer: Int, transfers: [Transfer]) -> Int {
  transfers.sum(
    it => (if it.from == payer { it.cents } else { 0 })
      - (if it.to == payer { it.cents } else { 0 })
  )
}
