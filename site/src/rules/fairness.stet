// What going away can and can't do to a share. These compare two houses, down to the rounded cent.
import ./apportion { has_moved_from, less_weight_is_no_more }
import ./daily { Terms }
import ./due {
  can_be_shared, crowd_in, due, due_in, due_over, dues, groups_can_share, head_counts,
  one_per_tenant, portion, whole_day,
}
import ./days { Day, Span }
import ./house { Bill, BillKind, House, Stay, StayKind }
import ./presence { Presence, has_stay, roll_call, stays_on }
import ./split { largest_crowd, split, terms_for }
import ./stretches { Stretch, single_days }

part proofs/fairness

pub spec fn differ_only_in_trips(a: House, b: House) -> Bool {
  identical(a, House { ..b, stays: a.stays })
    and identical(a.stays.filter(it => it.kind != :trip), b.stays.filter(it => it.kind != :trip))
}

// Splitting this bill doesn't panic, as it would if the house were too large for memory.
pub spec fn can_split(house: House, bill: Bill) -> Bool {
  split(house, bill) returns _ and single_days(house, bill.kind, bill.span) returns _
}

// Adding, moving or removing anyone's trips leaves every share of rent and standing charges alone.
pub proof fn trips_only_change_usage(before: House, after: House, bill: Bill) {
  require differ_only_in_trips(before, after) and bill.kind != :usage
  require can_split(before, bill) and can_split(after, bill)
  claim split(after, bill).cents() == split(before, bill).cents()

  days = single_days(before, bill.kind, bill.span)
  new_days = single_days(after, bill.kind, bill.span)
  prove every i in 0..days.size { identical(days[i], new_days[i]) } by {
    roll_is_the_same(before, after, bill.kind, days[i].span.first)
  }

  prove identical(days, new_days)
}

// The housemate at this position is away for all the nights that they were, and perhaps more.
// Nobody else's nights have changed.
pub spec fn is_away_more(at: Size, before: House, after: House) -> Bool {
  differ_only_in_trips(before, after) and every i, person in before.people {
    every day: Day {
      was_away = has_stay(before, :trip, person.id, day)
      is_away = has_stay(after, :trip, person.id, day)
      is_away == was_away or (is_away and i == at)
    }
  }
}

// A new trip or a longer one never costs the traveler even one cent more in usage.
pub proof fn being_away_never_costs_more(at: Size, before: House, after: House, bill: Bill) {
  require at < before.people.size and is_away_more(at, before, after) and bill.kind == :usage
  require can_split(before, bill) and can_split(after, bill)
  claim split(after, bill).cents()[at] <= split(before, bill).cents()[at]

  count = before.people.size + 1
  days = single_days(before, :usage, bill.span)
  new_days = single_days(after, :usage, bill.span)
  terms = terms_for(before, :usage, days)
  nights_lose_only(at, before, after, bill.span)
  terms_are_the_same(at, before, after, days, new_days)
  dues_move_from(at, terms, days, new_days, count)
  prove whole_day(terms) == terms.unit.value()
  prove can_be_shared(terms.unit.value(), crowd_in(days[0].roll))
  prove split(before, bill).shares.size == count and split(after, bill).shares.size == count
  prove dues(terms, days, count).sum() == whole_day(terms) * bill.span.length()
  prove dues(terms, new_days, count).sum() == whole_day(terms) * bill.span.length()
  less_weight_is_no_more(
    bill.amount.units,
    dues(terms, days, count),
    split(before, bill).cents(),
    dues(terms, new_days, count),
    split(after, bill).cents(),
    at,
  )
}
