part of being_away

// The rolls are the same, except that one housemate who was home has gone away.
spec fn has_left(at: Size, roll: [Presence], new_roll: [Presence]) -> Bool {
  at < roll.size == new_roll.size
    and roll[at].is_home()
    and new_roll[at] == Presence { ..roll[at], is_away: true }
    and every i in 0..roll.size { i == at or roll[i] == new_roll[i] }
}

proof fn same_stays_on(a: House, b: House, kind: StayKind, day: Day) {
  require differ_only_in_trips(a, b) and kind != :trip
  claim identical(stays_on(a, kind, day), stays_on(b, kind, day))

  trips_are_skipped(a.stays, kind, day)
  trips_are_skipped(b.stays, kind, day)
}

proof fn trips_are_skipped(stays: [Stay], kind: StayKind, day: Day) {
  require kind != :trip
  claim identical(
    stays.filter(it => it.kind == kind and it.span.has(day)),
    stays.filter(it => it.kind != :trip).filter(it => it.kind == kind and it.span.has(day)),
  )
}

proof fn roll_is_the_same(before: House, after: House, kind: BillKind, left_out: [Id], day: Day) {
  require differ_only_in_trips(before, after) and kind != :usage
  require roll_call(before, kind, day, left_out: left_out) returns _
    and roll_call(after, kind, day, left_out: left_out) returns _
  claim identical(
    roll_call(before, kind, day, left_out: left_out),
    roll_call(after, kind, day, left_out: left_out),
  )

  same_stays_on(before, after, :tenancy, day)
}

proof fn trips_keep_tenants(before: House, after: House, bill: Bill) {
  require differ_only_in_trips(before, after)
  require days_of(before, bill) returns _ and days_of(after, bill) returns _

  spec (days, new_days) = (days_of(before, bill), days_of(after, bill))
  claim have_same_tenants(days, new_days)

  prove every i, day in days { one_per_tenant(day.roll) == one_per_tenant(new_days[i].roll) } by {
    roll_keeps_tenants(before, after, bill.kind, bill.left_out, day.span.first)
  }
}

proof fn roll_keeps_tenants(before: House, after: House, kind: BillKind, left_out: [Id], day: Day) {
  require differ_only_in_trips(before, after)
  require roll_call(before, kind, day, left_out: left_out) returns _
    and roll_call(after, kind, day, left_out: left_out) returns _
  claim one_per_tenant(roll_call(before, kind, day, left_out: left_out))
    == one_per_tenant(roll_call(after, kind, day, left_out: left_out))

  same_stays_on(before, after, :tenancy, day)
}

proof fn roll_loses_only(at: Size, before: House, after: House, left_out: [Id], day: Day) {
  require is_away_more(at, before, after)
  require roll_call(before, :usage, day, left_out: left_out) returns _
    and roll_call(after, :usage, day, left_out: left_out) returns _

  spec roll = roll_call(before, :usage, day, left_out: left_out)
  spec new_roll = roll_call(after, :usage, day, left_out: left_out)
  claim roll == new_roll or has_left(at, roll, new_roll)

  same_stays_on(before, after, :tenancy, day)
}

// The same nights, on some of which one housemate has gone away.
spec fn has_left_some(at: Size, nights: [Stretch], new_nights: [Stretch]) -> Bool {
  nights.size == new_nights.size and every i, night in nights {
    night.span.first == night.span.last
      and new_nights[i].span == night.span
      and new_nights[i].period == night.period
      and night.rooms.is_empty()
      and new_nights[i].rooms.is_empty()
      and (night.roll == new_nights[i].roll or has_left(at, night.roll, new_nights[i].roll))
  }
}

proof fn nights_lose_only(at: Size, before: House, after: House, bill: Bill) {
  require bill.kind == :usage and is_away_more(at, before, after)
  require days_of(before, bill) returns _ and days_of(after, bill) returns _

  spec nights = days_of(before, bill)
  spec new_nights = days_of(after, bill)
  claim has_left_some(at, nights, new_nights)

  periods_are_the_same(before, bill, after, bill)
  prove every i, night in nights {
    night.roll == new_nights[i].roll or has_left(at, night.roll, new_nights[i].roll)
  } by {
    roll_loses_only(at, before, after, bill.left_out, night.span.first)
  }
}

proof fn crowd_is_the_same(at: Size, roll: [Presence], new_roll: [Presence]) {
  require roll == new_roll or has_left(at, roll, new_roll)
  claim crowd_in(roll) == crowd_in(new_roll)
}

proof fn terms_are_the_same(
  at: Size,
  before: House,
  after: House,
  bill: Bill,
  nights: [Stretch],
  new_nights: [Stretch],
) {
  require differ_only_in_trips(before, after) and has_left_some(at, nights, new_nights)
  require terms_for(before, bill, nights) returns _ and terms_for(after, bill, new_nights) returns _

  spec (terms, new_terms) = (terms_for(before, bill, nights), terms_for(after, bill, new_nights))
  claim identical(terms.unit, new_terms.unit)
  claim if bill.spread == :by_day { identical(terms, new_terms) }

  prove identical(
    nights.map(day => total_size(day.rooms)),
    new_nights.map(day => total_size(day.rooms)),
  )
  prove every i, night in nights { crowd_in(night.roll) == crowd_in(new_nights[i].roll) }
  if bill.spread == :by_day {
    count = bill.periods().size
    prove every period in 0..count {
      nights_in(:by_day, nights, period) == nights_in(:by_day, new_nights, period)
    }

    prove identical(
      nights_by_period(:by_day, nights, count),
      nights_by_period(:by_day, new_nights, count),
    )
  }
}

// A usage bill's terms and nights, before and after one housemate goes away for some of them.
spec fn are_comparable(
  at: Size,
  terms: Terms,
  nights: [Stretch],
  new_terms: Terms,
  new_nights: [Stretch],
  periods: [Period],
) -> Bool {
  terms.kind == :usage
    and new_terms.kind == :usage
    and new_terms.spread == terms.spread
    and new_terms.unit.value() == terms.unit.value()
    and terms.unit.value() > 0
    and has_left_some(at, nights, new_nights)
    and goes_by_units(terms, nights, periods)
    and goes_by_units(new_terms, new_nights, periods)
    and every night in nights {
      night.period < periods.size and can_be_shared(terms.unit.value(), crowd_in(night.roll))
    }
}

spec fn is_charged_in_full(terms: Terms, nights: [Stretch], count: Int) -> Bool {
  dues(terms, nights, count).sum() == terms.unit.value() * weight_over(terms, nights)
}

proof fn nights_compare(at: Size, before: House, after: House, bill: Bill) {
  require is_away_more(at, before, after) and bill.kind == :usage
  require can_split(before, bill) and can_split(after, bill)

  spec (nights, new_nights) = (days_of(before, bill), days_of(after, bill))
  spec (terms, new_terms) = (terms_for(before, bill, nights), terms_for(after, bill, new_nights))
  claim are_comparable(at, terms, nights, new_terms, new_nights, bill.periods())
  claim is_charged_in_full(terms, nights, before.people.size + 1)
  claim is_charged_in_full(new_terms, new_nights, before.people.size + 1)
  claim if bill.spread == :by_day { identical(terms, new_terms) }

  nights_lose_only(at, before, after, bill)
  terms_are_the_same(at, before, after, bill, nights, new_nights)
  prove can_be_shared(terms.unit.value(), crowd_in(nights[0].roll))
  prove split(before, bill).shares.size == split(after, bill).shares.size
}

proof fn trips_only_change_the_main_part(at: Size, before: House, after: House, bill: Bill) {
  require differ_only_in_trips(before, after) and at < before.people.size
  require can_split(before, bill) and can_split(after, bill)

  spec (was, now) = (split(before, bill), split(after, bill))
  claim was.cents()[at] - now.cents()[at] == was.main.cents()[at] - now.main.cents()[at]

  trips_leave_a_standing_part_alone(before, after, bill)
  a_share_is_its_parts(before, bill, at)
  a_share_is_its_parts(after, bill, at)
}

// Nobody else's exact part of the usage falls, so the traveler's rounded share can't rise.
proof fn usage_is_no_more(at: Size, before: House, after: House, bill: Bill) {
  require at < before.people.size and is_away_more(at, before, after) and bill.kind == :usage
  require can_split(before, bill) and can_split(after, bill)
  claim split(after, bill).main.cents()[at] <= split(before, bill).main.cents()[at]

  count = before.people.size + 1
  (nights, new_nights) = (days_of(before, bill), days_of(after, bill))
  (terms, new_terms) = (terms_for(before, bill, nights), terms_for(after, bill, new_nights))
  nights_compare(at, before, after, bill)
  others_parts_rise(at, terms, nights, new_terms, new_nights, bill.periods(), count)
  smaller_part_is_no_more(
    bill.main_cents(),
    dues(terms, nights, count),
    split(before, bill).main.cents(),
    weight_over(new_terms, new_nights),
    dues(new_terms, new_nights, count),
    split(after, bill).main.cents(),
    weight_over(terms, nights),
    at,
  )
}

proof fn others_parts_rise(
  at: Size,
  terms: Terms,
  nights: [Stretch],
  new_terms: Terms,
  new_nights: [Stretch],
  periods: [Period],
  count: Int,
) {
  require are_comparable(at, terms, nights, new_terms, new_nights, periods) and count > 0
  require is_charged_in_full(terms, nights, count)
    and is_charged_in_full(new_terms, new_nights, count)

  spec (owed, new_owed) = (dues(terms, nights, count), dues(new_terms, new_nights, count))
  spec (weight, new_weight) = (weight_over(terms, nights), weight_over(new_terms, new_nights))
  claim owed.sum() * new_weight == new_owed.sum() * weight
  claim every i in 0..count { i == at or owed[i] * new_weight <= new_owed[i] * weight }

  prove every i in 0..count {
    if i != at { owed[i] * new_weight <= new_owed[i] * weight }
  } by {
    part_rises(at, terms, nights, new_terms, new_nights, periods, i)
  }
}

// How much more of the bill a payer owes for this night, times the weights of both.
spec fn rise(
  terms: Terms,
  nights: [Stretch],
  new_terms: Terms,
  new_nights: [Stretch],
  payer: Int,
  i: Int,
) -> Int {
  opaque
  if nights.get(i) is some(night) and new_nights.get(i) is some(new_night) {
    due_in(new_terms, new_night, payer) * weight_over(terms, nights)
      - due_in(terms, night, payer) * weight_over(new_terms, new_nights)
  } else {
    0
  }
}

proof fn part_rises(
  at: Size,
  terms: Terms,
  nights: [Stretch],
  new_terms: Terms,
  new_nights: [Stretch],
  periods: [Period],
  payer: Int,
) {
  require are_comparable(at, terms, nights, new_terms, new_nights, periods) and payer != at

  spec total = due_over(new_terms, new_nights, payer) * weight_over(terms, nights)
    - due_over(terms, nights, payer) * weight_over(new_terms, new_nights)
  claim total >= 0
  claim every i in 0..nights.size {
    total >= rise(terms, nights, new_terms, new_nights, payer, i)
  }

  prove every i in 0..nights.size { rise(terms, nights, new_terms, new_nights, payer, i) >= 0 } by {
    night_rises(at, terms, nights, new_terms, new_nights, periods, payer, i)
  }

  rises_add_up(terms, nights, new_terms, new_nights, payer, nights.size)
}

proof fn rises_add_up(
  terms: Terms,
  nights: [Stretch],
  new_terms: Terms,
  new_nights: [Stretch],
  payer: Int,
  count: Int,
) {
  require 0 <= count <= nights.size == new_nights.size
  require every i in 0..nights.size { rise(terms, nights, new_terms, new_nights, payer, i) >= 0 }

  spec total = due_over(new_terms, new_nights[..count], payer) * weight_over(terms, nights)
    - due_over(terms, nights[..count], payer) * weight_over(new_terms, new_nights)
  claim total >= 0 and every i in 0..count {
    total >= rise(terms, nights, new_terms, new_nights, payer, i)
  }

  if count > 0 {
    last = count - 1
    rises_add_up(terms, nights, new_terms, new_nights, payer, last)
    prove total
      == due_over(new_terms, new_nights[..last], payer) * weight_over(terms, nights)
        - due_over(terms, nights[..last], payer) * weight_over(new_terms, new_nights)
        + rise(terms, nights, new_terms, new_nights, payer, last)
  }
}

// What a payer owes for a night, before its period's rate is applied.
spec fn weighed_due(terms: Terms, roll: [Presence], payer: Int) -> Int {
  due(terms, [], roll, payer) * weight_of_night(terms.spread, roll)
}

// Someone else owes more for a night if they had less of it before, or if its period's nights now
// weigh less in all, since then each of them costs more.
proof fn night_rises(
  at: Size,
  terms: Terms,
  nights: [Stretch],
  new_terms: Terms,
  new_nights: [Stretch],
  periods: [Period],
  payer: Int,
  i: Int,
) {
  require are_comparable(at, terms, nights, new_terms, new_nights, periods)
    and payer != at
    and 0 <= i < nights.size

  spec (roll, new_roll, period) = (nights[i].roll, new_nights[i].roll, nights[i].period)
  spec (owed, new_owed) = (weighed_due(terms, roll, payer), weighed_due(terms, new_roll, payer))
  spec is_lighter = weight_of_night(terms.spread, new_roll) < weight_of_night(terms.spread, roll)
  claim rise(terms, nights, new_terms, new_nights, payer, i) >= 0
  claim if periods[period].used > 0 and new_owed > 0 and (new_owed > owed or is_lighter) {
    rise(terms, nights, new_terms, new_nights, payer, i) > 0
  }

  nights_weigh_less(at, terms.spread, nights, new_nights, period, i)
  weighed_due_rises(at, terms, roll, new_roll, payer)
  due_is_weighed(terms, terms, nights[i], payer)
  due_is_weighed(terms, new_terms, new_nights[i], payer)
  (weight, new_weight) = (weight_over(terms, nights), weight_over(new_terms, new_nights))
  prove rise(terms, nights, new_terms, new_nights, payer, i)
    == new_owed * rate_of(new_terms, period) * weight - owed * rate_of(terms, period) * new_weight
  lighter_nights_cost_more(
    rate_of(terms, period),
    nights_in(terms.spread, nights, period),
    weight,
    rate_of(new_terms, period),
    nights_in(terms.spread, new_nights, period),
    new_weight,
    periods[period].used,
    used_in(periods),
  )
}

proof fn due_is_weighed(terms: Terms, own_terms: Terms, night: Stretch, payer: Int) {
  require terms.kind == :usage and own_terms.kind == :usage and own_terms.spread == terms.spread
  require own_terms.unit.value() == terms.unit.value() and night.span.first == night.span.last
  claim due_in(own_terms, night, payer)
    == weighed_due(terms, night.roll, payer) * rate_of(own_terms, night.period)
}

// A period's rate over the bill's weight is its part of the units, over its nights.
proof fn lighter_nights_cost_more(
  rate: Int,
  nights: Int,
  weight: Int,
  new_rate: Int,
  new_nights: Int,
  new_weight: Int,
  used: Int,
  all: Int,
) {
  require 0 < new_nights <= nights and used >= 0 and all > 0
  require weight > 0 and new_weight > 0 and rate >= 0 and new_rate >= 0
  require rate * nights * all == used * weight and new_rate * new_nights * all == used * new_weight

  spec (cost, new_cost) = (rate * new_weight, new_rate * weight)
  claim 0 <= cost <= new_cost
  claim if used > 0 { cost > 0 and (new_nights == nights or new_cost > cost) }

  prove cost * nights * all == new_cost * new_nights * all
}

proof fn night_weighs_less(at: Size, spread: Spread, roll: [Presence], new_roll: [Presence]) {
  require roll == new_roll or has_left(at, roll, new_roll)
  claim weight_of_night(spread, new_roll) <= weight_of_night(spread, roll)
}

// A period's nights are lighter in all by at least as much as any one of them.
proof fn nights_weigh_less(
  at: Size,
  spread: Spread,
  nights: [Stretch],
  new_nights: [Stretch],
  period: Int,
  i: Int,
) {
  require has_left_some(at, nights, new_nights)
  claim nights_in(spread, new_nights, period) <= nights_in(spread, nights, period)
  claim if 0 <= i < nights.size
      and nights[i].period == period
      and weight_of_night(spread, new_nights[i].roll) < weight_of_night(spread, nights[i].roll) {
    nights_in(spread, new_nights, period) < nights_in(spread, nights, period)
  }

  if not nights.is_empty() {
    nights_weigh_less(at, spread, nights[1..], new_nights[1..], period, i - 1)
    night_weighs_less(at, spread, nights[0].roll, new_nights[0].roll)
  }
}

// By sleepers, a night that has any costs each of them one unit.
proof fn sleepers_owe_a_unit_each(terms: Terms, roll: [Presence], payer: Int) {
  require terms.kind == :usage and terms.spread == :by_sleepers and head_counts(roll).sum() > 0
  require can_be_shared(terms.unit.value(), crowd_in(roll))
  claim weighed_due(terms, roll, payer)
    == terms.unit.value() * (head_counts(roll).get(payer) else 0)

  groups_can_share(terms.unit.value(), roll)
}

proof fn weighed_due_rises(
  at: Size,
  terms: Terms,
  roll: [Presence],
  new_roll: [Presence],
  payer: Int,
) {
  require terms.kind == :usage and payer != at and can_be_shared(terms.unit.value(), crowd_in(roll))
  require roll == new_roll or has_left(at, roll, new_roll)
  claim 0 <= weighed_due(terms, roll, payer) <= weighed_due(terms, new_roll, payer)

  if roll != new_roll {
    night_moves_from(at, terms, roll, new_roll, payer)
    one_fewer_in_all(at, head_counts(roll), head_counts(new_roll))
    if terms.spread == :by_sleepers and head_counts(new_roll).sum() > 0 {
      crowd_is_the_same(at, roll, new_roll)
      sleepers_owe_a_unit_each(terms, roll, payer)

      // The others still have as many sleepers, so they owe just what they did.
      sleepers_owe_a_unit_each(terms, new_roll, payer)
    }
  }
}

spec fn moves_from(at: Size, payer: Int, before: Int, after: Int) -> Bool {
  if payer == at { after <= before } else { after >= before }
}

proof fn night_moves_from(
  at: Size,
  terms: Terms,
  roll: [Presence],
  new_roll: [Presence],
  payer: Int,
) {
  require terms.kind == :usage and has_left(at, roll, new_roll)
  require can_be_shared(terms.unit.value(), crowd_in(roll))
  claim moves_from(at, payer, due(terms, [], roll, payer), due(terms, [], new_roll, payer))

  (unit, heads, new_heads) = (terms.unit.value(), head_counts(roll), head_counts(new_roll))
  one_fewer_in_all(at, heads, new_heads)
  crowd_is_the_same(at, roll, new_roll)
  groups_can_share(unit, roll)
  groups_can_share(unit, new_roll)
  prove due(terms, [], roll, payer) == portion(unit, heads, payer)
  if new_heads.sum() > 0 {
    prove due(terms, [], new_roll, payer) == portion(unit, new_heads, payer)
    one_fewer_moves_from(at, unit, heads, new_heads, payer)
  } else {
    // They were home alone, so they were already paying for the whole night.
    prove every i in 0..heads.size { i == at or heads[i] == 0 }
    prove due(terms, [], new_roll, payer) == portion(unit, one_per_tenant(new_roll), payer)
    prove 0 <= portion(unit, one_per_tenant(new_roll), payer) <= unit
  }
}

spec fn is_one_fewer(at: Size, heads: [Size], new_heads: [Size]) -> Bool {
  at < heads.size == new_heads.size and every i in 0..heads.size {
    new_heads[i] == heads[i] - (if i == at { 1 } else { 0 })
  }
}

proof fn one_fewer_in_all(at: Size, heads: [Size], new_heads: [Size]) {
  require is_one_fewer(at, heads, new_heads)
  claim new_heads.sum() == heads.sum() - 1
}

proof fn one_fewer_moves_from(at: Size, unit: Int, heads: [Size], new_heads: [Size], payer: Int) {
  require is_one_fewer(at, heads, new_heads) and unit > 0
  require heads.sum() - 1 == new_heads.sum() and new_heads.sum() > 0
  require unit % heads.sum() == 0 and unit % new_heads.sum() == 0
  claim moves_from(at, payer, portion(unit, heads, payer), portion(unit, new_heads, payer))

  one_head_fewer(unit / heads.sum(), unit / new_heads.sum(), heads[at], heads.sum())
}

// Each head pays more when there's one fewer, but not by enough to cost the leaver anything.
proof fn one_head_fewer(rate: Int, new_rate: Int, heads: Int, all: Int) {
  require 1 <= heads <= all and 1 < all and rate > 0 and rate * all == new_rate * (all - 1)
  claim new_rate > rate
  claim new_rate * (heads - 1) <= rate * heads
  claim heads == all or new_rate * (heads - 1) < rate * heads

  // The leaver saves just what the others now pay extra.
  prove rate * heads - new_rate * (heads - 1) == (new_rate - rate) * (all - heads)
}

proof fn housemates_are_distinct(house: House) {
  require house.is_sound()
  claim house.people.all_distinct(it => it.id)
}

proof fn one_more_trip(at: Size, before: House, after: House, trip: Stay) {
  require at < before.people.size and before.people.all_distinct(it => it.id)
  require differ_only_in_trips(before, after) and identical(after.stays, before.stays + [trip])
  require trip.person == before.people[at].id
  claim is_away_more(at, before, after)
}
