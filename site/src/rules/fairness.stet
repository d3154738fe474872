// What going away can and can't do to a share. These compare two houses, down to the rounded cent.
import ./apportion { has_moved_from, less_weight_is_no_more }
import ./daily { follows_nights, head_counts, is_divided, is_near, whole_day }
import ./days { Day }
import ./house { Bill, BillKind, House, Stay, StayKind }
import ./presence { Presence, has_stay, roll_call, stays_on }
import ./split { cents_for, split, total_parts }
import ./stretches { Stretch, parts_of, single_days }

part proofs/fairness

// With far more guests than this in one night, a day's parts would be too coarse for the proof.
const most_sleepers = 100_000

pub spec fn differ_only_in_trips(a: House, b: House) -> Bool {
  identical(a, House { ..b, stays: a.stays })
    and identical(a.stays.filter(it => it.kind != :trip), b.stays.filter(it => it.kind != :trip))
}

// Splitting this bill doesn't panic, as it would if the house were too large for memory.
pub spec fn can_split(house: House, bill: Bill) -> Bool {
  split(house, bill) returns _ and single_days(house, bill.kind, bill.span) returns _
}

// Adding, moving or removing anyone's trips leaves every share of rent and standing charges alone.
pub proof fn trips_only_change_usage(before: House, after: House, bill: Bill) {
  require differ_only_in_trips(before, after) and bill.kind != :usage
  require can_split(before, bill) and can_split(after, bill)
  claim split(after, bill).cents() == split(before, bill).cents()

  days = single_days(before, bill.kind, bill.span)
  new_days = single_days(after, bill.kind, bill.span)
  prove every i in 0..days.size { identical(days[i], new_days[i]) } by {
    roll_is_the_same(before, after, bill.kind, days[i].span.first)
  }
}

// The housemate at this position is away for all the nights that they were, and perhaps more.
// Nobody else's nights have changed.
pub spec fn is_away_more(at: Size, before: House, after: House) -> Bool {
  differ_only_in_trips(before, after) and every i, person in before.people {
    every day: Day {
      was_away = has_stay(before, :trip, person.id, day)
      is_away = has_stay(after, :trip, person.id, day)
      is_away == was_away or (is_away and i == at)
    }
  }
}

// A new trip or a longer one never costs the traveler even one cent more in usage.
pub proof fn being_away_never_costs_more(at: Size, before: House, after: House, bill: Bill) {
  require at < before.people.size and is_away_more(at, before, after) and bill.kind == :usage
  require every day: Day {
    head_counts(roll_call(before, :usage, day)).sum() <= most_sleepers
  }

  require can_split(before, bill) and can_split(after, bill)
  claim split(after, bill).cents()[at] <= split(before, bill).cents()[at]

  count = before.people.size + 1
  days = single_days(before, :usage, bill.span)
  new_days = single_days(after, :usage, bill.span)
  prove every i in 0..days.size { has_moved_from(at, days[i].parts, new_days[i].parts) } by {
    roll_loses_only(at, before, after, days[i].span.first)
    if days[i].roll != new_days[i].roll { night_moves_from(at, days[i], new_days[i]) }
  }

  prove every payer in 0..count {
    if payer == at {
      parts_of(payer, new_days) <= parts_of(payer, days)
    } else {
      parts_of(payer, new_days) >= parts_of(payer, days)
    }
  } by {
    if payer == at {
      parts_add_up(payer, new_days, days)
    } else {
      parts_add_up(payer, days, new_days)
    }
  }

  less_weight_is_no_more(
    bill.amount.units,
    total_parts(days, count),
    cents_for(bill, days, count),
    total_parts(new_days, count),
    cents_for(bill, new_days, count),
    at,
  )
}
