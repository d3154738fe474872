// Who owes whom. Balances are in cents, in the order of `House.payers`, and are above zero for
// those who are owed.
import ./house { House, Payer }
import ./split { Split }

pub fn balances_of(house: House, splits: [Split]) -> List<Int> {
  // Every cent that's owed is owed to someone.
  claim result.sum() == 0

  payers = house.payers()
  var balances = List.filled(payers.size, 0)
  for split in splits {
    paid_by = split.bill.paid_by else continue
    add_bill(edit balances, split, position_of(:housemate(paid_by), payers))
  }

  for repayment in house.repayments {
    balances[position_of(repayment.from, payers)] += repayment.amount.units
    balances[position_of(repayment.to, payers)] -= repayment.amount.units
  }

  balances
}

fn add_bill(edit balances: List<Int>, split: Split, paid_by: Size) {
  claim balances.sum() == (old balances).sum()

  balances[paid_by] += split.bill.amount.units
  for at, share in split.shares {
    invariant balances.sum()
      == (old balances).sum() + split.bill.amount.units - split.shares[..at].sum(it => it.cents)

    balances[at] -= share.cents
  }
}

fn position_of(payer: Payer, payers: [Payer]) -> Size {
  payers.find(payer) else panic("a sound house names only its own housemates")
}

// `from` and `to` are positions among the balances.
pub data Transfer { from: Size, to: Size, cents: Int }

// The largest debt goes toward the largest credit each time, which keeps the transfers few.
pub fn transfers_to_settle(balances: [Int]) -> List<Transfer> {
  require balances.sum() == 0

  // Making these transfers leaves everyone even.
  claim every at, balance in balances { balance + net_sent(at, result) == 0 }
  claim every it in result { it.cents > 0 and balances[it.from] < 0 < balances[it.to] }

  var left: List<Int> = balances, transfers = List<Transfer>()
  while left.any(balance => balance != 0) {
    invariant every at, balance in balances { balance + net_sent(at, transfers) == left[at] }
    invariant every at, balance in balances { min(balance, 0) <= left[at] <= max(balance, 0) }
    invariant every it in transfers { it.cents > 0 and balances[it.from] < 0 < balances[it.to] }

    (from, to) = extremes(left)
    cents = min(-left[from], left[to])
    left[from] += cents
    left[to] -= cents
    transfers.push(Transfer { from, to, cents })
  }

  transfers
}

// The positions of the largest debt and the largest credit.
fn extremes(balances: [Int]) -> (Size, Size) {
  require balances.sum() == 0 and balances.any(balance => balance != 0)
  claim balances[result.0] < 0 < balances[result.1]

  var lowest: Size = 0, highest: Size = 0
  for at, balance in balances {
    invariant every earlier in balances[..at] { balances[lowest] <= earlier <= balances[highest] }

    if balance < balances[lowest] { lowest = at }
    if balance > balances[highest] { highest = at }
  }

  (lowest, highest)
}

pub spec fn net_sent(payer: Int, transfers: [Transfer]) -> Int {
  transfers.sum(
    it => (if it.from == payer { it.cents } else { 0 })
      - (if it.to == payer { it.cents } else { 0 })
  )
}
