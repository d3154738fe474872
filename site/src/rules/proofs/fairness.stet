part of fairness

// The rolls are the same, except that one housemate who was home has gone away.
spec fn has_left(at: Size, roll: [Presence], new_roll: [Presence]) -> Bool {
  at < roll.size == new_roll.size
    and roll[at].is_home()
    and new_roll[at] == Presence { ..roll[at], is_away: true }
    and every i in 0..roll.size { i == at or roll[i] == new_roll[i] }
}

proof fn same_stays_on(a: House, b: House, kind: StayKind, day: Day) {
  require differ_only_in_trips(a, b) and kind != :trip
  claim identical(stays_on(a, kind, day), stays_on(b, kind, day))

  trips_are_skipped(a.stays, kind, day)
  trips_are_skipped(b.stays, kind, day)
}

proof fn trips_are_skipped(stays: [Stay], kind: StayKind, day: Day) {
  require kind != :trip
  claim identical(
    stays.filter(it => it.kind == kind and it.span.has(day)),
    stays.filter(it => it.kind != :trip).filter(it => it.kind == kind and it.span.has(day)),
  )
}

proof fn roll_is_the_same(before: House, after: House, kind: BillKind, day: Day) {
  require differ_only_in_trips(before, after) and kind != :usage
  require roll_call(before, kind, day) returns _ and roll_call(after, kind, day) returns _
  claim identical(roll_call(before, kind, day), roll_call(after, kind, day))

  same_stays_on(before, after, :tenancy, day)
}

proof fn roll_loses_only(at: Size, before: House, after: House, day: Day) {
  require is_away_more(at, before, after)
  require roll_call(before, :usage, day) returns _ and roll_call(after, :usage, day) returns _

  spec roll = roll_call(before, :usage, day)
  spec new_roll = roll_call(after, :usage, day)
  claim roll == new_roll or has_left(at, roll, new_roll)

  same_stays_on(before, after, :tenancy, day)
}

// The same nights, on some of which one housemate has gone away.
spec fn has_left_some(at: Size, nights: [Stretch], new_nights: [Stretch]) -> Bool {
  nights.size == new_nights.size and every i, night in nights {
    night.span.first == night.span.last
      and new_nights[i].span == night.span
      and night.rooms.is_empty()
      and new_nights[i].rooms.is_empty()
      and (night.roll == new_nights[i].roll or has_left(at, night.roll, new_nights[i].roll))
  }
}

proof fn nights_lose_only(at: Size, before: House, after: House, span: Span) {
  require is_away_more(at, before, after)
  require single_days(before, :usage, span) returns _ and single_days(after, :usage, span) returns _

  spec nights = single_days(before, :usage, span)
  spec new_nights = single_days(after, :usage, span)
  claim has_left_some(at, nights, new_nights)

  prove every i, night in nights {
    night.roll == new_nights[i].roll or has_left(at, night.roll, new_nights[i].roll)
  } by {
    roll_loses_only(at, before, after, night.span.first)
  }
}

proof fn crowd_is_the_same(at: Size, roll: [Presence], new_roll: [Presence]) {
  require roll == new_roll or has_left(at, roll, new_roll)
  claim crowd_in(roll) == crowd_in(new_roll)
}

proof fn terms_are_the_same(
  at: Size,
  before: House,
  after: House,
  bill: Bill,
  nights: [Stretch],
  new_nights: [Stretch],
) {
  require differ_only_in_trips(before, after) and has_left_some(at, nights, new_nights)
  require terms_for(before, bill, nights) returns _ and terms_for(after, bill, new_nights) returns _
  claim identical(terms_for(before, bill, nights), terms_for(after, bill, new_nights))

  prove identical(
    nights.map(day => total_size(day.rooms)),
    new_nights.map(day => total_size(day.rooms)),
  )
}

proof fn dues_move_from(
  at: Size,
  terms: Terms,
  nights: [Stretch],
  new_nights: [Stretch],
  count: Int,
) {
  require terms.kind == :usage and has_left_some(at, nights, new_nights)
  require every night in nights { can_be_shared(terms.unit.value(), crowd_in(night.roll)) }
  claim has_moved_from(at, dues(terms, nights, count), dues(terms, new_nights, count))

  prove every payer in 0..count {
    moves_from(at, payer, due_over(terms, nights, payer), due_over(terms, new_nights, payer))
  } by {
    nights_move_from(at, terms, nights, new_nights, payer)
  }
}

spec fn moves_from(at: Size, payer: Int, before: Int, after: Int) -> Bool {
  if payer == at { after <= before } else { after >= before }
}

proof fn nights_move_from(
  at: Size,
  terms: Terms,
  nights: [Stretch],
  new_nights: [Stretch],
  payer: Int,
) {
  require terms.kind == :usage and has_left_some(at, nights, new_nights)
  require every night in nights { can_be_shared(terms.unit.value(), crowd_in(night.roll)) }
  claim moves_from(at, payer, due_over(terms, nights, payer), due_over(terms, new_nights, payer))

  if not nights.is_empty() {
    nights_move_from(at, terms, nights[1..], new_nights[1..], payer)
    if nights[0].roll != new_nights[0].roll {
      night_moves_from(at, terms, nights[0].roll, new_nights[0].roll, payer)
    }
  }
}

proof fn night_moves_from(
  at: Size,
  terms: Terms,
  roll: [Presence],
  new_roll: [Presence],
  payer: Int,
) {
  require terms.kind == :usage and has_left(at, roll, new_roll)
  require can_be_shared(terms.unit.value(), crowd_in(roll))
  claim moves_from(at, payer, due(terms, [], roll, payer), due(terms, [], new_roll, payer))

  (unit, heads, new_heads) = (terms.unit.value(), head_counts(roll), head_counts(new_roll))
  one_fewer_in_all(at, heads, new_heads)
  crowd_is_the_same(at, roll, new_roll)
  groups_can_share(unit, roll)
  groups_can_share(unit, new_roll)
  prove due(terms, [], roll, payer) == portion(unit, heads, payer)
  if new_heads.sum() > 0 {
    prove due(terms, [], new_roll, payer) == portion(unit, new_heads, payer)
    one_fewer_moves_from(at, unit, heads, new_heads, payer)
  } else {
    // They were home alone, so they were already paying for the whole night.
    prove every i in 0..heads.size { i == at or heads[i] == 0 }
    prove due(terms, [], new_roll, payer) == portion(unit, one_per_tenant(new_roll), payer)
    prove 0 <= portion(unit, one_per_tenant(new_roll), payer) <= unit
  }
}

spec fn is_one_fewer(at: Size, heads: [Size], new_heads: [Size]) -> Bool {
  at < heads.size == new_heads.size and every i in 0..heads.size {
    new_heads[i] == heads[i] - (if i == at { 1 } else { 0 })
  }
}

proof fn one_fewer_in_all(at: Size, heads: [Size], new_heads: [Size]) {
  require is_one_fewer(at, heads, new_heads)
  claim new_heads.sum() == heads.sum() - 1
}

proof fn one_fewer_moves_from(at: Size, unit: Int, heads: [Size], new_heads: [Size], payer: Int) {
  require is_one_fewer(at, heads, new_heads) and unit > 0
  require heads.sum() - 1 == new_heads.sum() and new_heads.sum() > 0
  require unit % heads.sum() == 0 and unit % new_heads.sum() == 0
  claim moves_from(at, payer, portion(unit, heads, payer), portion(unit, new_heads, payer))

  one_head_fewer(unit / heads.sum(), unit / new_heads.sum(), heads[at], heads.sum())
}

// Each head pays more when there's one fewer, but not by enough to cost the leaver anything.
proof fn one_head_fewer(rate: Int, new_rate: Int, heads: Int, all: Int) {
  require 1 <= heads <= all and 1 < all and rate > 0 and rate * all == new_rate * (all - 1)
  claim new_rate > rate
  claim new_rate * (heads - 1) <= rate * heads
  claim heads == all or new_rate * (heads - 1) < rate * heads

  // The leaver saves just what the others now pay extra.
  prove rate * heads - new_rate * (heads - 1) == (new_rate - rate) * (all - heads)
}

proof fn housemates_are_distinct(house: House) {
  require house.is_sound()
  claim house.people.all_distinct(it => it.id)
}

proof fn one_more_trip(at: Size, before: House, after: House, trip: Stay) {
  require at < before.people.size and before.people.all_distinct(it => it.id)
  require differ_only_in_trips(before, after) and identical(after.stays, before.stays + [trip])
  require trip.person == before.people[at].id
  claim is_away_more(at, before, after)
}
