part of settle

// Just one list of transfers settles the balances in order. What's left of it after a payment still
// does, so that's the new list.

spec fn settles(balances: [Int], transfers: [Transfer]) -> Bool {
  is_in_order(transfers)
    and (every at, balance in balances { balance + net_sent(at, transfers) == 0 })
    and (every it in transfers { is_owed(balances, it) })
}

// A payer who's only ever on one side sends, or gets, at least each of their transfers.
proof fn each_is_within_the_balances(balances: [Int], transfers: [Transfer], at: Int) {
  require every it in transfers { is_owed(balances, it) }
  require 0 <= at < transfers.size
  claim net_sent(transfers[at].from, transfers) >= transfers[at].cents
  claim net_sent(transfers[at].to, transfers) <= -transfers[at].cents
}

proof fn the_rest_settle(before: [Int], after: [Int], transfers: [Transfer], paid: Int) {
  require settles(before, transfers) and 0 <= paid < transfers.size and after.size == before.size
  require every at, balance in before { after[at] == balance + net_sent(at, [transfers[paid]]) }
  claim settles(after, transfers.without(paid))

  spec rest = transfers.without(paid)
  prove every i, it in rest { is_owed(after, it) } by {
    each_is_within_the_balances(before, rest, i)
  }
}

// The first transfer is between the first who owes and the first who's owed, and evens one of them.
proof fn the_first_is_fixed(balances: [Int], transfers: [Transfer]) {
  require settles(balances, transfers) and transfers.size > 0

  spec first = transfers[0]
  claim every at, balance in balances {
    (if balance < 0 { first.from <= at }) and (if balance > 0 { first.to <= at })
  }

  claim first.cents == min(-balances[first.from], balances[first.to])
}

proof fn one_order_settles(balances: [Int], a: [Transfer], b: [Transfer]) {
  require settles(balances, a) and settles(balances, b)
  claim a == b
  decreases a.size

  if a.size > 0 and b.size > 0 {
    the_first_is_fixed(balances, a)
    the_first_is_fixed(balances, b)
    spec after = range_list(0, balances.size).map(at => balances[at] + net_sent(at, [a[0]]))
    the_rest_settle(balances, after, a, 0)
    one_order_settles(after, a.without(0), b.without(0))
  }
}
