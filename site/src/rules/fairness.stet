// What going away can and can't do to a share. These compare two houses, down to the rounded cent.
import ./apportion { has_moved_from, is_apportioned, less_weight_is_no_more }
import ./changes { changed }
import ./daily { Terms }
import ./due {
  can_be_shared, crowd_in, due, due_in, due_over, dues, groups_can_share, head_counts,
  one_per_tenant, portion,
}
import ./days { Day, Span }
import ./house { Bill, BillKind, House, Stay, StayKind, total_size, unsaved }
import ./presence { Presence, has_stay, roll_call, stays_on }
import ./split { largest_crowd, split, terms_for }
import ./stretches { Stretch, days_of, single_days }

part proofs/fairness
part proofs/savings

// A new trip uses up an id.
pub spec fn differ_only_in_trips(a: House, b: House) -> Bool {
  identical(a, House { ..b, stays: a.stays, next_id: a.next_id })
    and identical(a.stays.filter(it => it.kind != :trip), b.stays.filter(it => it.kind != :trip))
}

// Splitting this bill doesn't panic, as it would if the house were too large for memory.
pub spec fn can_split(house: House, bill: Bill) -> Bool {
  split(house, bill) returns _ and days_of(house, bill) returns _
}

// Adding, moving or removing anyone's trips leaves every share of rent and standing charges alone.
pub proof fn trips_only_change_usage(before: House, after: House, bill: Bill) {
  require differ_only_in_trips(before, after) and bill.kind != :usage
  require can_split(before, bill) and can_split(after, bill)
  claim split(after, bill).cents() == split(before, bill).cents()

  days = days_of(before, bill)
  new_days = days_of(after, bill)
  prove every i in 0..days.size { identical(days[i], new_days[i]) } by {
    roll_is_the_same(before, after, bill.kind, days[i].span.first)
  }

  prove identical(days, new_days)
}

// The housemate at this position is away for all the nights that they were, and perhaps more.
// Nobody else's nights have changed.
pub spec fn is_away_more(at: Size, before: House, after: House) -> Bool {
  differ_only_in_trips(before, after) and every i, person in before.people {
    every day: Day {
      was_away = has_stay(before, :trip, person.id, day)
      is_away = has_stay(after, :trip, person.id, day)
      is_away == was_away or (is_away and i == at)
    }
  }
}

// So the claims here apply to the house that's really saved when someone adds a trip.
pub proof fn a_new_trip_is_being_away_more(at: Size, before: House, after: House, trip: Stay) {
  require before.is_sound() and at < before.people.size
  require trip.id == unsaved and trip.kind == :trip and trip.person == before.people[at].id
  require identical(changed(before, :put_stay(trip)), some(after))
  claim differ_only_in_trips(before, after)
  claim is_away_more(at, before, after)

  added = Stay { ..trip, id: before.next_id }
  prove identical(after.stays, before.stays + [added])
  housemates_are_distinct(before)
  one_more_trip(at, before, after, added)
}

// A new trip or a longer one never costs the traveler even one cent more in usage.
pub proof fn being_away_never_costs_more(at: Size, before: House, after: House, bill: Bill) {
  require at < before.people.size and is_away_more(at, before, after) and bill.kind == :usage
  require can_split(before, bill) and can_split(after, bill)
  claim split(after, bill).cents()[at] <= split(before, bill).cents()[at]

  count = before.people.size + 1
  days = days_of(before, bill)
  new_days = days_of(after, bill)
  terms = terms_for(before, bill, days)
  nights_lose_only(at, before, after, bill.span)
  terms_are_the_same(at, before, after, bill, days, new_days)
  dues_move_from(at, terms, days, new_days, count)
  prove can_be_shared(terms.unit.value(), crowd_in(days[0].roll))
  prove split(before, bill).shares.size == count and split(after, bill).shares.size == count
  prove dues(terms, days, count).sum() == terms.unit.value() * bill.span.length()
  prove dues(terms, new_days, count).sum() == terms.unit.value() * bill.span.length()
  less_weight_is_no_more(
    bill.amount.units,
    dues(terms, days, count),
    split(before, bill).cents(),
    dues(terms, new_days, count),
    split(after, bill).cents(),
    at,
  )
}

// The housemate was home on this night, and now isn't.
pub spec fn is_newly_away(at: Size, night: Stretch, new_night: Stretch) -> Bool {
  night.roll.get(at) is some(was)
    and was.is_home()
    and new_night.roll.get(at) is some(now)
    and now.is_away
}

// Someone sleeps here who isn't this housemate's guest, or nobody does and there's another tenant.
pub spec fn has_others_to_pay(at: Size, roll: [Presence]) -> Bool {
  is_deserted = every it in roll { it.sleepers() == 0 }
  any i, it in roll {
    i != at and (it.sleepers() > 0 or (is_deserted and it.is_tenant))
  }
}

// Even one more night away lowers the exact share, if there's anyone else to pay for that night.
pub proof fn being_away_costs_less(at: Size, before: House, after: House, bill: Bill, night: Size) {
  require is_away_more(at, before, after) and bill.kind == :usage and night < bill.span.length()
  require can_split(before, bill) and can_split(after, bill)

  spec days = days_of(before, bill)
  spec new_days = days_of(after, bill)
  spec (terms, new_terms) = (terms_for(before, bill, days), terms_for(after, bill, new_days))

  require is_newly_away(at, days[night], new_days[night])
    and has_others_to_pay(at, new_days[night].roll)

  claim new_terms.unit.value() == terms.unit.value()
  claim due_over(new_terms, new_days, at) < due_over(terms, days, at)

  nights_lose_only(at, before, after, bill.span)
  terms_are_the_same(at, before, after, bill, days, new_days)
  night_costs_less(at, terms, days[night].roll, new_days[night].roll)
  nights_cost_less(at, terms, days, new_days, night)
}

// The nights when the housemate is newly away and has no guest, while someone else sleeps here.
pub spec fn nights_left_to_others(at: Size, nights: [Stretch], new_nights: [Stretch]) -> Int {
  range_list(0, nights.size).count(
    i => nights.get(i) is some(night)
      and new_nights.get(i) is some(new_night)
      and is_left_to_others(at, night, new_night)
  )
}

pub spec fn is_left_to_others(at: Size, night: Stretch, new_night: Stretch) -> Bool {
  at < new_night.roll.size
    and is_newly_away(at, night, new_night)
    and new_night.roll[at].guests == 0
    and any it in new_night.roll { it.sleepers() > 0 }
}

// Each of those nights saves a whole sleeper's part of it. So if at most `most` slept here, the
// traveler saves `amount * nights / (days * most)` or more, less under two cents for rounding.
pub proof fn each_night_away_saves_its_share(
  at: Size,
  before: House,
  after: House,
  bill: Bill,
  most: Size,
) {
  require at < before.people.size and is_away_more(at, before, after) and bill.kind == :usage
  require can_split(before, bill) and can_split(after, bill)

  spec days = days_of(before, bill)
  spec new_days = days_of(after, bill)
  spec saved = split(before, bill).cents()[at] - split(after, bill).cents()[at]

  require most > 0 and every day in days { head_counts(day.roll).sum() <= most }

  claim (saved + 2) * bill.span.length() * most
    > bill.amount.units * nights_left_to_others(at, days, new_days)

  (terms, count) = (terms_for(before, bill, days), before.people.size + 1)
  nights_lose_only(at, before, after, bill.span)
  terms_are_the_same(at, before, after, bill, days, new_days)
  nights_save(at, terms, days, new_days, most, days.size)
  prove can_be_shared(terms.unit.value(), crowd_in(days[0].roll))
  prove split(before, bill).shares.size == count and split(after, bill).shares.size == count
  prove dues(terms, new_days, count).sum() == terms.unit.value() * bill.span.length()
  rounding_keeps_saving(
    bill.amount.units,
    dues(terms, days, count),
    split(before, bill).cents(),
    dues(terms, new_days, count),
    split(after, bill).cents(),
    at,
  )
  saving_in_cents(
    saved,
    bill.amount.units,
    due_over(terms, days, at) - due_over(terms, new_days, at),
    terms.unit.value(),
    bill.span.length(),
    most,
    nights_left_to_others(at, days, new_days),
  )
}
