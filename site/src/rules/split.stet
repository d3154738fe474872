// Divides a bill into cents for each payer, and then for each stretch of days.
import big { Nat }
import ./apportion { apportion, is_apportioned }
import ./daily { Terms, charge_day, unit_for }
import ./exact { add_each, common_multiple, multiplied, nat, sum_of, values }
import ./house { Bill, House, total_size }
import ./meter { Period }
import ./promises/due {
  can_be_shared, goes_by_units, weight_of_day, crowd_in, divides_exactly, due, due_in, due_over,
  dues, size_of, weight_in, weight_over,
}
import ./stretches {
  Stretch, joining_keeps_sum, are_single_days, covers, days_tell, is_made_of, joined, days_of,
  is_in_period, tells_its_days,
}
import ./weights {
  like_days_weigh_alike, rates_go_by_units, day_weight, nights_by_period, rates_for,
}

part proofs/split

// What one payer is charged for a bill. Its breakdown always adds up to it.
pub type Share { pub readonly cents: Size, pub readonly by_stretch: List<Size> }
  claim @by_stretch.sum() == @cents

// An amount that's divided and rounded by itself, which is a whole bill or one of its two parts.
pub type Charge {
  pub readonly amount: Size,
  pub readonly shares: List<Share>,
  // For each stretch, what each payer owes before any rounding. They all add up to `whole`.
  pub readonly parts: List<List<Nat>>,
  pub readonly whole: Nat,
}
  claim @shares.sum(share => share.cents) == @amount

// The shares are in the order of `House.payers`.
pub type Split {
  pub readonly bill: Bill,
  pub readonly shares: List<Share>,
  pub readonly stretches: List<Stretch>,
  pub readonly periods: List<Period>,
  // All of the bill but its standing part.
  pub readonly main: Charge,
  pub readonly standing: Charge?,
}
  // The shares of every bill add up to the exact cent.
  claim @shares.sum(share => share.cents) == @bill.amount.units
  // Its stretches have each of its days once.
  claim covers(@stretches, @bill.span.first, @bill.span.last)

pub fn split(house: House, bill: Bill) -> Split {
  spec all_days = days_of(house, bill)
  spec its_terms = terms_for(house, bill, all_days)
  spec count = house.people.size + 1
  claim result.bill == bill and result.shares.size == count

  // Every day is charged in full, by its weight.
  claim dues(its_terms, all_days, count).sum()
    == its_terms.unit.value() * weight_over(its_terms, all_days)

  // Usage is weighed so that each period costs its units' part.
  claim weight_over(its_terms, all_days) > 0
  claim if bill.kind == :usage { goes_by_units(its_terms, all_days, bill.periods()) }

  // Each part's shares are what the rules give for the bill's days, rounded once.
  claim is_apportioned(result.main.cents(), bill.main_cents(), dues(its_terms, all_days, count))
  claim (result.standing is none) == (bill.standing_part is none)
  claim if result.standing is some(charge) and bill.standing_part is some(amount) {
    owed = dues(its_terms.standing(), all_days, count)
    owed.sum() == its_terms.unit.value() * weight_over(its_terms.standing(), all_days)
      and is_apportioned(charge.cents(), amount.units, owed)
  }

  // A share is the sum of its parts, and so is each of its figures.
  claim if result.standing is some(charge) {
    every payer, share in result.shares {
      is_sum(share, result.main.shares[payer], charge.shares[payer])
    }
  } else {
    identical(result.shares, result.main.shares)
  }

  // No stretch runs across a counted reading.
  claim result.periods == bill.periods()
  claim every it in result.stretches { is_in_period(it, result.periods) }

  // Each stretch's figures go by who was there on its own days.
  claim every it in result.stretches {
    tells_its_days(it, house, bill.kind, bill.left_out) and is_made_of(it, all_days)
  }

  claim is_itemized(result.main, its_terms, result.stretches)
  claim result.main.whole.value() == its_terms.unit.value() * weight_over(its_terms, all_days)
  claim if result.standing is some(charge) {
    is_itemized(charge, its_terms.standing(), result.stretches)
  }

  days = days_of(house, bill)
  terms = terms_for(house, bill, days)
  stretches = joined(days)
  prove every it in stretches { tells_its_days(it, house, bill.kind, bill.left_out) } by {
    days_tell(it, days, house, bill.kind, bill.left_out)
  }

  prove every it in stretches { is_in_period(it, bill.periods()) } by {
    joining_keeps_periods(it, days, bill.periods())
  }

  prove if bill.kind != :usage { weight_over(terms, days) > 0 }

  proof joining_keeps_dues(terms, days, stretches, count)
  main = charge_over(bill.main_cents(), terms, stretches, house.people.size + 1)
  amount = bill.standing_part else return Split {
    bill,
    shares: main.shares,
    stretches,
    periods: bill.periods(),
    main,
    standing: none,
  }

  proof joining_keeps_dues(terms.standing(), days, stretches, count)
  standing = charge_over(amount.units, terms.standing(), stretches, house.people.size + 1)
  Split {
    bill,
    shares: added_shares(main.shares, standing.shares),
    stretches,
    periods: bill.periods(),
    main,
    standing,
  }
}

pub spec fn is_itemized(charge: Charge, terms: Terms, stretches: [Stretch]) -> Bool {
  (every payer, share in charge.shares { is_broken_down(share, terms, stretches, payer) })
    and charge.parts.size == stretches.size
    and (every i, it in stretches { is_charged(charge.parts[i], terms, it) })
    and charge.whole.value() == dues(terms, stretches, charge.shares.size).sum()
}

// The share is divided among the stretches in proportion to what's owed for each.
pub spec fn is_broken_down(share: Share, terms: Terms, stretches: [Stretch], payer: Int) -> Bool {
  share.by_stretch.size == stretches.size
    and (share.cents == 0
      or is_apportioned(
        share.by_stretch,
        share.cents,
        stretches.map(it => due_in(terms, it, payer)),
      ))
}

pub spec fn is_sum(sum: Share, a: Share, b: Share) -> Bool {
  sum.cents == a.cents + b.cents
    and sum.by_stretch.size == a.by_stretch.size == b.by_stretch.size
    and every i, cents in sum.by_stretch { cents == a.by_stretch[i] + b.by_stretch[i] }
}

pub fn Charge.cents(self) -> List<Size> { @shares.map(share => share.cents) }

pub fn Split.cents(self) -> List<Size> { @shares.map(share => share.cents) }

// In proportion to what each payer owes for a stretch before any rounding, for both parts of the
// bill. This is how its bar is colored.
pub fn Split.parts_in(self, stretch: Size) -> List<Nat> {
  claim result.size == @main.parts[stretch].size
  claim every payer, it in result {
    main = @main.parts[stretch][payer].value()
    it.value()
      == if @standing is some(standing) {
        main * (@main.amount * standing.whole.value())
          + standing.parts[stretch][payer].value() * (standing.amount * @main.whole.value())
      } else {
        main
      }
  }

  standing = @standing else return @main.parts[stretch]
  var parts = multiplied(@main.parts[stretch], nat(@main.amount).mul(standing.whole))
  add_each(edit parts, multiplied(standing.parts[stretch], nat(standing.amount).mul(@main.whole)))
  parts
}

// What each payer is charged for one of the stretches.
pub fn Split.cents_in(self, stretch: Size) -> List<Size> {
  @shares.map(share => share.by_stretch[stretch])
}

pub fn terms_for(house: House, bill: Bill, days: [Stretch]) -> Terms {
  claim result.kind == bill.kind
    and result.spread == bill.spread
    and result.rule == house.empty_room_rule
  claim every day in days { divides_exactly(result.unit.value(), day.rooms, day.roll) }
  claim if bill.kind == :usage
      and are_single_days(days)
      and every it in days { is_in_period(it, bill.periods()) } {
    goes_by_units(result, days, bill.periods())
  }

  for_people = unit_for(largest_crowd(days))
  for_rooms = common_multiple(days.map(day => total_size(day.rooms)))
  prove every day in days {
    divides_exactly(for_people.value() * for_rooms.value(), day.rooms, day.roll)
  } by {
    product_divides_exactly(for_people.value(), for_rooms.value(), day)
  }

  periods = bill.periods()
  nights = nights_by_period(bill.spread, days, periods.size)
  scale = common_multiple(nights)
  terms = Terms {
    kind: bill.kind,
    rule: house.empty_room_rule,
    unit: for_people.mul(for_rooms),
    spread: bill.spread,
    rates: rates_for(periods, nights, scale),
  }

  prove if bill.kind == :usage
      and are_single_days(days)
      and every it in days { it.period < periods.size } {
    goes_by_units(terms, days, periods)
  } by {
    rates_go_by_units(terms, days, periods, scale.value())
  }

  terms
}

pub fn largest_crowd(days: [Stretch]) -> Size {
  claim every day in days { crowd_in(day.roll) <= result }
  claim result == 0 or any day in days { crowd_in(day.roll) == result }

  var largest: Size = 0
  for day in days {
    largest = max(largest, day.roll.sum(it => Int(it.guests) + if it.is_tenant { 1 } else { 0 }))
  }

  largest
}

fn charge_over(amount: Size, terms: Terms, stretches: [Stretch], payer_count: Size) -> Charge {
  proved require can_charge(terms, stretches, payer_count)
  claim dues(terms, stretches, payer_count).sum()
    == terms.unit.value() * weight_over(terms, stretches)
  claim result.amount == amount and result.shares.size == payer_count
  claim is_apportioned(result.cents(), amount, dues(terms, stretches, payer_count))
  claim is_itemized(result, terms, stretches)

  parts = stretches.map(it => charge_stretch(terms, it))
  prove every i, it in stretches { is_charged(parts[i], terms, it) }
  totals = total_parts(parts, payer_count)
  proof totals_are_dues(totals, parts, terms, stretches)
  proof days_are_whole(parts, terms, stretches)

  // This is the only place where a share is rounded to cents.
  cents = apportion(amount, totals)
  var shares = List<Share>()
  for payer, share_cents in cents {
    invariant shares.map(share => share.cents) == cents[..payer]

    theirs = parts.map(it => it[payer])
    prove values(theirs) == stretches.map(it => due_in(terms, it, payer))
    prove values(theirs).sum() == values(totals)[payer]
    shares.push(broken_down(share_cents, theirs))
  }

  Charge { amount, shares, parts, whole: sum_of(totals) }
}

fn added_shares(shares: [Share], more: [Share]) -> List<Share> {
  require shares.size == more.size
  claim result.size == shares.size
  claim every i, it in result { is_sum(it, shares[i], more[i]) }
  claim result.sum(it => it.cents) == shares.sum(it => it.cents) + more.sum(it => it.cents)

  var sums = List<Share>()
  for at, share in shares { sums.push(added_share(share, more[at])) }

  sums
}

fn added_share(a: Share, b: Share) -> Share {
  require a.by_stretch.size == b.by_stretch.size
  claim is_sum(result, a, b)

  var by_stretch = a.by_stretch
  for at, cents in b.by_stretch { by_stretch[at] += cents }

  Share { cents: a.cents + b.cents, by_stretch }
}

fn charge_stretch(terms: Terms, stretch: Stretch) -> List<Nat> {
  proved require divides_exactly(terms.unit.value(), stretch.rooms, stretch.roll)
  claim is_charged(result, terms, stretch)

  weight = day_weight(terms, stretch).mul(nat(stretch.span.length()))
  multiplied(charge_day(terms, stretch.rooms, stretch.roll), weight)
}

fn total_parts(parts: [List<Nat>], payer_count: Size) -> List<Nat> {
  require every more in parts { more.size == payer_count }
  claim result.size == payer_count
  claim every payer, total in result { total.value() == parts_of(payer, parts) }
  claim values(result).sum() == parts.sum(more => values(more).sum())

  var totals = List.filled(payer_count, Nat.zero())
  for more in parts { add_each(edit totals, more) }

  totals
}

fn broken_down(cents: Size, parts: [Nat]) -> Share {
  proved require cents == 0 or values(parts).sum() > 0
  claim result.cents == cents and result.by_stretch.size == parts.size
  claim cents == 0 or is_apportioned(result.by_stretch, cents, values(parts))

  if cents == 0 {
    return Share { cents, by_stretch: List.filled(parts.size, Size(0)) }
  }

  Share { cents, by_stretch: apportion(cents, parts) }
}

// Splitting this bill doesn't panic, as it would if the house were too large for memory.
pub spec fn can_split(house: House, bill: Bill) -> Bool {
  split(house, bill) returns _ and days_of(house, bill) returns _
}
