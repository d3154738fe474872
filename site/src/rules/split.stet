// Divides a bill into cents for each payer, and then for each stretch of days.
import big { Nat }
import ./apportion { apportion, is_apportioned }
import ./exact { add_each, common_multiple, multiplied, nat, values }
import ./daily { Terms, charge_day, unit_for }
import ./days { Day }
import ./due { can_be_shared, crowd_in, divides_exactly, due, due_in, due_over, dues, size_of }
import ./house { Bill, BillKind, House, total_size }
import ./stretches {
  Stretch, are_single_days, covers, days_tell, is_made_of, joined, single_days, tells_its_days,
}

part proofs/split

// What one payer is charged for a bill. Its breakdown always adds up to it.
pub type Share { pub readonly cents: Size, pub readonly by_stretch: List<Size> }
  claim @by_stretch.sum() == @cents

// The shares are in the order of `House.payers`.
pub type Split {
  pub readonly bill: Bill,
  pub readonly shares: List<Share>,
  pub readonly stretches: List<Stretch>,
  // For each stretch, what each payer owes before any rounding.
  pub readonly parts: List<List<Nat>>,
}
  // The shares of every bill add up to the exact cent.
  claim @shares.sum(share => share.cents) == @bill.amount.units
  // Its stretches have each of its days once.
  claim covers(@stretches, @bill.span.first, @bill.span.last)

pub fn split(house: House, bill: Bill) -> Split {
  spec all_days = single_days(house, bill.kind, bill.span)
  spec its_terms = terms_for(house, bill.kind, all_days)
  claim result.bill == bill and result.shares.size == house.people.size + 1

  // Every day is charged in full, and counts as much as any other.
  claim dues(its_terms, all_days, house.people.size + 1).sum()
    == its_terms.unit.value() * bill.span.length()

  // The shares are what the rules give for the bill's days, rounded once.
  claim is_apportioned(
    result.cents(),
    bill.amount.units,
    dues(its_terms, all_days, house.people.size + 1),
  )

  // Each stretch's figures go by who was there on its own days.
  claim every it in result.stretches { tells_its_days(it, house, bill.kind) }
  claim every payer, share in result.shares { is_spread(share, its_terms, result.stretches, payer) }

  // The parts decide who's listed under a stretch, and how the bill's bar is colored.
  claim result.parts.size == result.stretches.size
  claim every i, it in result.stretches { is_charged(result.parts[i], its_terms, it) }

  days = single_days(house, bill.kind, bill.span)
  terms = terms_for(house, bill.kind, days)
  stretches = joined(days)
  prove every it in stretches { tells_its_days(it, house, bill.kind) } by {
    days_tell(it, days, house, bill.kind)
  }

  proof joining_keeps_dues(terms, days, stretches, house.people.size + 1)
  split_over(bill, terms, stretches, house.people.size + 1)
}

// The share is divided among the stretches in proportion to what's owed for each.
pub spec fn is_spread(share: Share, terms: Terms, stretches: [Stretch], payer: Int) -> Bool {
  share.by_stretch.size == stretches.size
    and (share.cents == 0
      or is_apportioned(
        share.by_stretch,
        share.cents,
        stretches.map(it => due_in(terms, it, payer)),
      ))
}

pub fn Split.cents(self) -> List<Size> { @shares.map(share => share.cents) }

// What each payer is charged for one of the stretches.
pub fn Split.cents_in(self, stretch: Size) -> List<Size> {
  @shares.map(share => share.by_stretch[stretch])
}

pub fn terms_for(house: House, kind: BillKind, days: [Stretch]) -> Terms {
  claim result.kind == kind and result.rule == house.empty_room_rule
  claim every day in days { divides_exactly(result.unit.value(), day.rooms, day.roll) }

  for_people = unit_for(largest_crowd(days))
  for_rooms = common_multiple(days.map(day => total_size(day.rooms)))
  prove every day in days {
    divides_exactly(for_people.value() * for_rooms.value(), day.rooms, day.roll)
  } by {
    product_divides_exactly(for_people.value(), for_rooms.value(), day)
  }

  Terms { kind, rule: house.empty_room_rule, unit: for_people.mul(for_rooms) }
}

pub fn largest_crowd(days: [Stretch]) -> Size {
  claim every day in days { crowd_in(day.roll) <= result }
  claim result == 0 or any day in days { crowd_in(day.roll) == result }

  var largest: Size = 0
  for day in days {
    largest = max(largest, day.roll.sum(it => Int(it.guests) + if it.is_tenant { 1 } else { 0 }))
  }

  largest
}

fn split_over(bill: Bill, terms: Terms, take stretches: List<Stretch>, payer_count: Size) -> Split {
  proved require covers(stretches, bill.span.first, bill.span.last)
  proved require can_charge(terms, stretches, payer_count)
  claim result.bill == bill
    and identical(result.stretches, stretches)
    and result.shares.size == payer_count
  claim dues(terms, stretches, payer_count).sum() == terms.unit.value() * bill.span.length()
  claim is_apportioned(result.cents(), bill.amount.units, dues(terms, stretches, payer_count))
  claim every payer, share in result.shares { is_spread(share, terms, stretches, payer) }
  claim result.parts.size == stretches.size
  claim every i, it in stretches { is_charged(result.parts[i], terms, it) }

  parts = stretches.map(it => charge_stretch(terms, it))
  prove every i, it in stretches { is_charged(parts[i], terms, it) }
  totals = total_parts(parts, payer_count)
  proof totals_are_dues(totals, parts, terms, stretches)
  proof days_are_whole(parts, terms, stretches, bill.span.first, bill.span.last)

  // This is the only place where a share is rounded to cents.
  cents = apportion(bill.amount.units, totals)
  var shares = List<Share>()
  for payer, amount in cents {
    invariant shares.map(share => share.cents) == cents[..payer]

    theirs = parts.map(it => it[payer])
    prove values(theirs) == stretches.map(it => due_in(terms, it, payer))
    prove values(theirs).sum() == values(totals)[payer]
    shares.push(broken_down(amount, theirs))
  }

  Split { bill, shares, stretches, parts }
}

fn charge_stretch(terms: Terms, stretch: Stretch) -> List<Nat> {
  proved require divides_exactly(terms.unit.value(), stretch.rooms, stretch.roll)
  claim is_charged(result, terms, stretch)

  multiplied(charge_day(terms, stretch.rooms, stretch.roll), nat(stretch.span.length()))
}

fn total_parts(parts: [List<Nat>], payer_count: Size) -> List<Nat> {
  require every more in parts { more.size == payer_count }
  claim result.size == payer_count
  claim every payer, total in result { total.value() == parts_of(payer, parts) }
  claim values(result).sum() == parts.sum(more => values(more).sum())

  var totals = List.filled(payer_count, Nat.zero())
  for more in parts { add_each(edit totals, more) }

  totals
}

fn broken_down(cents: Size, parts: [Nat]) -> Share {
  proved require cents == 0 or values(parts).sum() > 0
  claim result.cents == cents and result.by_stretch.size == parts.size
  claim cents == 0 or is_apportioned(result.by_stretch, cents, values(parts))

  if cents == 0 {
    return Share { cents, by_stretch: List.filled(parts.size, Size(0)) }
  }

  Share { cents, by_stretch: apportion(cents, parts) }
}
