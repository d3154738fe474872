// What going away can and can't do to a share. These compare two houses, down to the rounded cent.
import ../apportion { is_apportioned, others_gains_are_a_loss, scaled, smaller_part_is_no_more }
import ../changes { changed }
import ../daily { Terms }
import ../days { Day, Span }
import ../house { Bill, BillKind, House, Id, Spread, Stay, StayKind, total_size, unsaved }
import ../meter { Period, used_in }
import ../presence { Presence, has_stay, roll_call, stays_on }
import ../split { a_share_is_its_parts, can_split, largest_crowd, split, terms_for }
import ../stretches { Stretch, days_of, periods_are_the_same }
import ../weights { nights_by_period }
import ./due {
  can_be_shared, crowd_in, due, due_in, due_over, dues, groups_can_share, head_counts,
  one_per_tenant, portion, portion_is_within_total, goes_by_units, nights_in, rate_of, weight_in,
  weight_of_day, weight_of_night, weight_over,
}
import ./meter_readings { plain_days_count_equally }
import ./standing_part { have_same_tenants, same_tenants_share_alike }

part proofs/being_away
part proofs/being_away_savings

// A new trip uses up an id.
pub spec fn differ_only_in_trips(a: House, b: House) -> Bool {
  identical(a, House { ..b, stays: a.stays, next_id: a.next_id })
    and identical(a.stays.filter(it => it.kind != :trip), b.stays.filter(it => it.kind != :trip))
}

// Adding, moving or removing anyone's trips leaves every share of rent and standing charges alone.
pub proof fn trips_only_change_usage(before: House, after: House, bill: Bill) {
  require differ_only_in_trips(before, after) and bill.kind != :usage
  require can_split(before, bill) and can_split(after, bill)
  claim split(after, bill).cents() == split(before, bill).cents()

  days = days_of(before, bill)
  new_days = days_of(after, bill)
  prove every i in 0..days.size { identical(days[i], new_days[i]) } by {
    roll_is_the_same(before, after, bill.kind, bill.left_out, days[i].span.first)
  }

  prove identical(days, new_days)
}

// Nor does it change anyone's standing part of a usage bill.
pub proof fn trips_leave_a_standing_part_alone(before: House, after: House, bill: Bill) {
  require differ_only_in_trips(before, after) and can_split(before, bill) and can_split(after, bill)
  claim if split(before, bill).standing is some(was) {
    split(after, bill).standing is some(now) and now.cents() == was.cents()
  }

  (days, new_days) = (days_of(before, bill), days_of(after, bill))
  trips_keep_tenants(before, after, bill)
  if split(before, bill).standing is some(was)
      and split(after, bill).standing is some(now)
      and bill.standing_part is some(amount) {
    same_tenants_share_alike(
      amount.units,
      before.people.size + 1,
      terms_for(before, bill, days).standing(),
      days,
      was.cents(),
      terms_for(after, bill, new_days).standing(),
      new_days,
      now.cents(),
    )
  }
}

// The housemate at this position is away for all the nights that they were, and perhaps more.
// Nobody else's nights have changed.
pub spec fn is_away_more(at: Size, before: House, after: House) -> Bool {
  differ_only_in_trips(before, after) and every i, person in before.people {
    every day: Day {
      was_away = has_stay(before, :trip, person.id, day)
      is_away = has_stay(after, :trip, person.id, day)
      is_away == was_away or (is_away and i == at)
    }
  }
}

// So the claims here apply to the house that's really saved when someone adds a trip.
pub proof fn a_new_trip_is_being_away_more(at: Size, before: House, after: House, trip: Stay) {
  require before.is_sound() and at < before.people.size
  require trip.id == unsaved and trip.kind == :trip and trip.person == before.people[at].id
  require identical(changed(before, :put_stay(trip)), some(after))
  claim differ_only_in_trips(before, after)
  claim is_away_more(at, before, after)

  added = Stay { ..trip, id: before.next_id }
  prove identical(after.stays, before.stays + [added])
  housemates_are_distinct(before)
  one_more_trip(at, before, after, added)
}

// A new trip or a longer one never costs the traveler even one cent more, on any usage bill.
pub proof fn being_away_never_costs_more(at: Size, before: House, after: House, bill: Bill) {
  require at < before.people.size and is_away_more(at, before, after) and bill.kind == :usage
  require can_split(before, bill) and can_split(after, bill)
  claim split(after, bill).cents()[at] <= split(before, bill).cents()[at]

  usage_is_no_more(at, before, after, bill)
  trips_only_change_the_main_part(at, before, after, bill)
}

// The housemate was home on this night, and now isn't.
pub spec fn is_newly_away(at: Size, night: Stretch, new_night: Stretch) -> Bool {
  night.roll.get(at) is some(was)
    and was.is_home()
    and new_night.roll.get(at) is some(now)
    and now.is_away
}

// Someone sleeps here who isn't this housemate's guest, or nobody does and there's another tenant.
pub spec fn has_others_to_pay(at: Size, roll: [Presence]) -> Bool {
  is_deserted = every it in roll { it.sleepers() == 0 }
  any i, it in roll {
    i != at and (it.sleepers() > 0 or (is_deserted and it.is_tenant))
  }
}

// Even one more night away lowers the exact share, if there's anyone else to pay for that night and
// its period used anything. A share is what's due over the weight of all the days.
pub proof fn being_away_costs_less(at: Size, before: House, after: House, bill: Bill, night: Size) {
  require is_away_more(at, before, after) and bill.kind == :usage and night < bill.span.length()
  require can_split(before, bill) and can_split(after, bill)

  spec days = days_of(before, bill)
  spec new_days = days_of(after, bill)
  spec (terms, new_terms) = (terms_for(before, bill, days), terms_for(after, bill, new_days))

  require is_newly_away(at, days[night], new_days[night])
    and has_others_to_pay(at, new_days[night].roll)
  require bill.meter is none or bill.periods()[days[night].period].used > 0

  claim new_terms.unit.value() == terms.unit.value()
  claim due_over(new_terms, new_days, at) * weight_over(terms, days)
    < due_over(terms, days, at) * weight_over(new_terms, new_days)

  nights_compare(at, before, after, bill)
  prove days[night].roll.size == before.people.size and bill.periods()[days[night].period].used > 0
  nights_cost_less(at, terms, days, new_terms, new_days, bill.periods(), night)
}

// The nights when the housemate is newly away and has no guest, while someone else sleeps here.
pub spec fn nights_left_to_others(at: Size, nights: [Stretch], new_nights: [Stretch]) -> Int {
  range_list(0, nights.size).count(
    i => nights.get(i) is some(night)
      and new_nights.get(i) is some(new_night)
      and is_left_to_others(at, night, new_night)
  )
}

pub spec fn is_left_to_others(at: Size, night: Stretch, new_night: Stretch) -> Bool {
  at < new_night.roll.size
    and is_newly_away(at, night, new_night)
    and new_night.roll[at].guests == 0
    and any it in new_night.roll { it.sleepers() > 0 }
}

// What those nights weigh, which is their cost if the bill's usage is the weight of all its days.
pub spec fn weight_left_to_others(
  at: Size,
  terms: Terms,
  nights: [Stretch],
  new_nights: [Stretch],
) -> Int {
  range_list(0, nights.size)
    .sum(
      i => if nights.get(i) is some(night)
          and new_nights.get(i) is some(new_night)
          and is_left_to_others(at, night, new_night) {
        weight_of_day(terms, night)
      } else {
        0
      }
    )
}

// If usage is spread by the day, each of those nights saves a whole sleeper's part of its cost. So
// if at most `most` slept here, the traveler saves their cost over `most` or more, less under two
// cents for rounding. By sleepers, the saving is smaller, since every other night then costs more.
pub proof fn each_night_away_saves_its_share(
  at: Size,
  before: House,
  after: House,
  bill: Bill,
  most: Size,
) {
  require at < before.people.size and is_away_more(at, before, after) and bill.kind == :usage
  require bill.spread == :by_day and can_split(before, bill) and can_split(after, bill)

  spec days = days_of(before, bill)
  spec new_days = days_of(after, bill)
  spec terms = terms_for(before, bill, days)
  spec saved = split(before, bill).cents()[at] - split(after, bill).cents()[at]

  require most > 0 and every day in days { head_counts(day.roll).sum() <= most }

  claim (saved + 2) * weight_over(terms, days) * most
    > bill.main_cents() * weight_left_to_others(at, terms, days, new_days)

  // Without readings, that's `usage * nights / (days * most)`.
  claim if bill.meter is none {
    (saved + 2) * bill.span.length() * most
      > bill.main_cents() * nights_left_to_others(at, days, new_days)
  }

  usage_saves(at, before, after, bill, most)
  trips_only_change_the_main_part(at, before, after, bill)
  if bill.meter is none {
    plain_days_count_equally(before, bill)
    like_nights_are_counted(at, terms, days, new_days, saved + 2, most, bill.main_cents())
  }
}
