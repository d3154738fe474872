// Divides a bill into cents for each payer, and then for each stretch of days.
import ./apportion { apportion, is_within_one }
import ./daily { add_each, whole_day }
import ./house { Bill, House }
import ./stretches { Stretch, covers, days_tell, joined, parts_of, single_days, tells_its_days }

// What one payer is charged for a bill. Its breakdown always adds up to it.
pub type Share { pub readonly cents: Size, pub readonly by_stretch: List<Size> }
  claim @by_stretch.sum() == @cents

// The shares are in the order of `House.payers`.
pub type Split {
  pub readonly bill: Bill,
  pub readonly shares: List<Share>,
  pub readonly stretches: List<Stretch>,
}
  // The shares of every bill add up to the exact cent.
  claim @shares.sum(share => share.cents) == @bill.amount.units
  // Its stretches have each of its days once.
  claim covers(@stretches, @bill.span.first, @bill.span.last)

pub fn split(house: House, bill: Bill) -> Split {
  claim result.bill == bill and result.shares.size == house.people.size + 1
  claim every it in result.stretches { tells_its_days(it, house, bill.kind) }
  claim result.cents()
    == cents_for(bill, single_days(house, bill.kind, bill.span), house.people.size + 1)

  payer_count = house.people.size + 1
  days = single_days(house, bill.kind, bill.span)
  stretches = joined(days, payer_count)
  prove every it in stretches { tells_its_days(it, house, bill.kind) } by {
    days_tell(it, days, house, bill.kind)
  }

  cents = cents_for(bill, days, payer_count)
  var shares = List<Share>()
  for payer, amount in cents {
    invariant shares.map(share => share.cents) == cents[..payer]
    invariant shares.sum(share => share.cents) == cents[..payer].sum()

    shares.push(broken_down(amount, payer, stretches))
  }

  Split { bill, shares, stretches }
}

pub fn Split.cents(self) -> List<Size> { @shares.map(share => share.cents) }

// What each payer is charged for one of the stretches.
pub fn Split.cents_in(self, stretch: Size) -> List<Size> {
  @shares.map(share => share.by_stretch[stretch])
}

// This is the only place where a share is rounded to cents.
pub fn cents_for(bill: Bill, days: [Stretch], payer_count: Size) -> List<Size> {
  claim is_within_one(result, bill.amount.units, total_parts(days, payer_count))

  apportion(bill.amount.units, total_parts(days, payer_count))
}

pub fn total_parts(days: [Stretch], payer_count: Size) -> List<Size> {
  require every day in days {
    day.parts.size == payer_count and day.parts.sum() == whole_day
  }

  claim result.size == payer_count and result.sum() == days.size * whole_day
  claim every payer in 0..payer_count { result[payer] == parts_of(payer, days) }

  var totals = List.filled(payer_count, Size(0))
  for day in days { add_each(edit totals, day.parts) }

  totals
}

fn broken_down(cents: Size, payer: Size, stretches: [Stretch]) -> Share {
  proved require cents == 0 or parts_of(payer, stretches) > 0

  if cents == 0 {
    return Share { cents, by_stretch: List.filled(stretches.size, Size(0)) }
  }

  Share { cents, by_stretch: apportion(cents, stretches.map(it => it.parts[payer])) }
}
