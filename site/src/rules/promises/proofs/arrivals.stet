part of arrivals

// The rooms are the same, apart perhaps from a new one that starts after this day.
spec fn has_same_rooms_until(last: Day, before: House, after: House) -> Bool {
  identical(after.rooms, before.rooms)
    or (after.rooms.last() is some(room)
      and identical(after.rooms, before.rooms + [room])
      and room.id >= before.next_id
      and last < room.span.first)
}

// There's one more housemate, whose only stay starts after this day.
spec fn has_newcomer_after(last: Day, before: House, after: House) -> Bool {
  after.people.last() is some(person)
    and after.stays.last() is some(stay)
    and identical(after.people, before.people + [person])
    and identical(after.stays, before.stays + [stay])
    and person.id >= before.next_id
    and last < stay.span.first
}

proof fn rooms_have_old_ids(house: House) {
  require house.is_sound()
  claim every room in house.rooms { room.id < house.next_id }
}

proof fn stays_name_only_old_ids(house: House) {
  require house.is_sound()
  claim every stay in house.stays { stay.person < house.next_id }
  claim every stay in house.stays {
    if stay.room is some(id) { id < house.next_id }
  }

  rooms_have_old_ids(house)

  named = house.stays.filter_map(stay => stay.room)
  prove every id in named { id < house.next_id }
  rooms_are_named(house.stays)
}

proof fn rooms_are_named(stays: [Stay]) {
  claim every it in stays {
    if it.room is some(id) { stays.filter_map(stay => stay.room).has(id) }
  }
}

proof fn rooms_are_distinct(house: House) {
  require house.is_sound()
  claim house.rooms.all_distinct(it => it.id)
}

// The second roll is the first, followed by someone who doesn't live here.
spec fn has_one_more_absent(roll: [Presence], new_roll: [Presence]) -> Bool {
  new_roll == roll + [Presence { is_tenant: false }]
}

proof fn newcomer_is_absent(before: House, after: House, kind: BillKind, left_out: [Id], day: Day) {
  require before.is_sound() and has_newcomer_after(day, before, after)
  require roll_call(before, kind, day, left_out: left_out) returns _
    and roll_call(after, kind, day, left_out: left_out) returns _
  claim has_one_more_absent(
    roll_call(before, kind, day, left_out: left_out),
    roll_call(after, kind, day, left_out: left_out),
  )

  stays_name_only_old_ids(before)
  prove identical(stays_on(after, :tenancy, day), stays_on(before, :tenancy, day))
  prove identical(stays_on(after, :guest, day), stays_on(before, :guest, day))
}

proof fn same_rooms_count(
  before: House,
  after: House,
  kind: BillKind,
  left_out: [Id],
  day: Day,
  new_roll: [Presence],
) {
  require before.is_sound() and has_same_rooms_until(day, before, after)
  require roll_call(before, kind, day, left_out: left_out) returns _

  spec roll = roll_call(before, kind, day, left_out: left_out)

  require new_roll == roll or has_one_more_absent(roll, new_roll)

  claim counted_rooms(after, kind, day, new_roll) == counted_rooms(before, kind, day, roll)

  stays_name_only_old_ids(before)
  prove every it in roll {
    every id: Id { id < before.next_id or not it.rooms.has(id) }
  }

  absence_keeps_rooms(after, kind, day, roll, new_roll)
}

proof fn absence_keeps_rooms(
  house: House,
  kind: BillKind,
  day: Day,
  roll: [Presence],
  new_roll: [Presence],
) {
  require new_roll == roll or has_one_more_absent(roll, new_roll)
  claim counted_rooms(house, kind, day, new_roll) == counted_rooms(house, kind, day, roll)

  absence_holds_no_room(house.rooms, day, roll, new_roll)
}

proof fn absence_holds_no_room(rooms: [Room], day: Day, roll: [Presence], new_roll: [Presence]) {
  require new_roll == roll or has_one_more_absent(roll, new_roll)
  claim rooms.filter(room => room.span.has(day) or new_roll.any(it => it.rooms.has(room.id)))
    == rooms.filter(room => room.span.has(day) or roll.any(it => it.rooms.has(room.id)))

  if rooms.last() is some(last) {
    absence_holds_no_room(rooms[..rooms.size - 1], day, roll, new_roll)
  }
}

proof fn same_days_split_alike(before: House, after: House, bill: Bill) {
  require can_split(before, bill) and can_split(after, bill)
  require after.empty_room_rule == before.empty_room_rule
    and after.people.size == before.people.size
  require identical(days_of(before, bill), days_of(after, bill))
  claim split(after, bill).cents() == split(before, bill).cents()
}

// The same days, with the same rooms, and one more housemate who's absent on all of them.
spec fn is_absent_throughout(days: [Stretch], new_days: [Stretch], count: Size) -> Bool {
  days.size == new_days.size and every i, day in days {
    day.roll.size == count
      and new_days[i].span == day.span
      and new_days[i].rooms == day.rooms
      and new_days[i].period == day.period
      and has_one_more_absent(day.roll, new_days[i].roll)
  }
}

proof fn newcomer_is_absent_throughout(before: House, after: House, bill: Bill) {
  require before.is_sound() and has_newcomer_after(bill.span.last, before, after)
  require has_same_rooms_until(bill.span.last, before, after)
  require days_of(before, bill) returns _ and days_of(after, bill) returns _

  spec (days, new_days) = (days_of(before, bill), days_of(after, bill))
  claim is_absent_throughout(days, new_days, before.people.size)

  periods_are_the_same(before, bill, after, bill)
  prove every i, day in days {
    has_one_more_absent(day.roll, new_days[i].roll) and new_days[i].rooms == day.rooms
  } by {
    newcomer_is_absent(before, after, bill.kind, bill.left_out, day.span.first)
    same_rooms_count(before, after, bill.kind, bill.left_out, day.span.first, new_days[i].roll)
  }
}

proof fn absence_keeps_weights(spread: Spread, days: [Stretch], new_days: [Stretch], count: Size) {
  require is_absent_throughout(days, new_days, count)
  claim every i, day in days {
    weight_of_night(spread, new_days[i].roll) == weight_of_night(spread, day.roll)
  }
}

proof fn absence_keeps_terms(
  before: House,
  after: House,
  bill: Bill,
  days: [Stretch],
  new_days: [Stretch],
) {
  require after.empty_room_rule == before.empty_room_rule
  require is_absent_throughout(days, new_days, before.people.size)
  require terms_for(before, bill, days) returns _ and terms_for(after, bill, new_days) returns _
  claim identical(terms_for(before, bill, days), terms_for(after, bill, new_days))

  prove every i, day in days { crowd_in(new_days[i].roll) == crowd_in(day.roll) }
  prove identical(
    days.map(day => total_size(day.rooms)),
    new_days.map(day => total_size(day.rooms)),
  )

  count = bill.periods().size
  absence_keeps_weights(bill.spread, days, new_days, before.people.size)
  prove every period in 0..count {
    nights_in(bill.spread, days, period) == nights_in(bill.spread, new_days, period)
  }

  prove identical(
    nights_by_period(bill.spread, days, count),
    nights_by_period(bill.spread, new_days, count),
  )
}

// Where a payer is once a newcomer has been put before the landlord, after `count` housemates.
spec fn new_place(payer: Int, count: Int) -> Int {
  if payer < count { payer } else { payer + 1 }
}

proof fn absence_keeps_portion(total: Int, heads: [Size], new_heads: [Size], payer: Int) {
  require new_heads == heads + [Size(0)] and 0 <= payer <= heads.size
  claim new_heads.sum() == heads.sum()
  claim portion(total, new_heads, new_place(payer, heads.size)) == portion(total, heads, payer)
}

proof fn absence_keeps_due_for_room(
  rule: EmptyRoomRule,
  rate: Int,
  room: Room,
  roll: [Presence],
  new_roll: [Presence],
  payer: Int,
) {
  require has_one_more_absent(roll, new_roll) and 0 <= payer <= roll.size
  claim due_for_room(rule, rate, room, new_roll, new_place(payer, roll.size))
    == due_for_room(rule, rate, room, roll, payer)

  rent = rate * room.size
  absence_keeps_portion(rent, one_per_holder(room, roll), one_per_holder(room, new_roll), payer)
}

proof fn absence_keeps_due(
  terms: Terms,
  rooms: [Room],
  roll: [Presence],
  new_roll: [Presence],
  payer: Int,
) {
  require has_one_more_absent(roll, new_roll) and 0 <= payer <= roll.size

  spec place = new_place(payer, roll.size)
  claim due(terms, rooms, new_roll, place) == due(terms, rooms, roll, payer)

  rate = rate_for(terms.unit.value(), rooms)
  prove every room in rooms {
    due_for_room(terms.rule, rate, room, new_roll, place)
      == due_for_room(terms.rule, rate, room, roll, payer)
  } by {
    absence_keeps_due_for_room(terms.rule, rate, room, roll, new_roll, payer)
  }
}

proof fn absence_keeps_dues(
  terms: Terms,
  days: [Stretch],
  new_days: [Stretch],
  count: Size,
  payer: Int,
) {
  require is_absent_throughout(days, new_days, count) and 0 <= payer <= count

  spec place = new_place(payer, count)
  claim due_over(terms, new_days, place) == due_over(terms, days, payer)

  prove every i, day in days {
    due_in(terms, new_days[i], place) == due_in(terms, day, payer)
  } by {
    absence_keeps_due(terms, day.rooms, day.roll, new_days[i].roll, payer)
  }
}

// A weight of nothing, put before the last, moves no cent.
proof fn absence_keeps_rounding(
  total: Size,
  weights: [Int],
  shares: [Size],
  new_weights: [Int],
  new_shares: [Size],
  count: Size,
) {
  require weights.size == count + 1 and new_weights.size == count + 2
  require is_apportioned(shares, total, weights) and is_apportioned(new_shares, total, new_weights)
  require weights.sum() == new_weights.sum() and weights.sum() > 0
  require every i in 0..=count { new_weights[new_place(i, count)] == weights[i] }
  claim every i in 0..count { new_shares[i] == shares[i] }
  claim new_shares[count] == 0 and new_shares[count + 1] == shares[count]

  prove weights == new_weights[..count] + [new_weights[count + 1]]
  prove new_weights[count] == 0

  kept = new_shares[..count] + [new_shares[count + 1]]
  prove every i in 0..=count {
    shortfall(kept, total, weights, i)
      == shortfall(new_shares, total, new_weights, new_place(i, count))
  }

  prove is_even_handed(kept, total, weights)
  prove every i in 0..shares.size { kept[i] == shares[i] } by {
    less_weight_is_no_more(total, weights, shares, weights, kept, i)
    less_weight_is_no_more(total, weights, kept, weights, shares, i)
  }
}

proof fn absence_keeps_cents(before: House, after: House, bill: Bill) {
  require can_split(before, bill) and can_split(after, bill)
  require after.empty_room_rule == before.empty_room_rule
    and after.people.size == before.people.size + 1

  spec days = days_of(before, bill)
  spec new_days = days_of(after, bill)
  spec (cents, new_cents) = (split(before, bill).cents(), split(after, bill).cents())
  spec count = before.people.size

  require is_absent_throughout(days, new_days, count)

  claim every i in 0..count { new_cents[i] == cents[i] }
  claim new_cents[count] == 0 and new_cents[count + 1] == cents[count]

  terms = terms_for(before, bill, days)
  absence_keeps_terms(before, after, bill, days, new_days)
  (was, now) = (split(before, bill), split(after, bill))
  absence_keeps_charge(
    bill.main_cents(),
    terms,
    days,
    was.main.cents(),
    new_days,
    now.main.cents(),
    count,
  )
  if was.standing is some(part)
      and now.standing is some(new_part)
      and bill.standing_part is some(amount) {
    absence_keeps_charge(
      amount.units,
      terms.standing(),
      days,
      part.cents(),
      new_days,
      new_part.cents(),
      count,
    )
  }

  a_share_is_its_parts(before, bill, count)
  a_share_is_its_parts(after, bill, count)
  a_share_is_its_parts(after, bill, count + 1)
}

proof fn absence_keeps_charge(
  amount: Size,
  terms: Terms,
  days: [Stretch],
  cents: [Size],
  new_days: [Stretch],
  new_cents: [Size],
  count: Size,
) {
  require is_absent_throughout(days, new_days, count)

  spec (owed, new_owed) = (dues(terms, days, count + 1), dues(terms, new_days, count + 2))

  require is_apportioned(cents, amount, owed) and is_apportioned(new_cents, amount, new_owed)
  require owed.sum() == terms.unit.value() * weight_over(terms, days)
  require new_owed.sum() == terms.unit.value() * weight_over(terms, new_days)

  claim every i in 0..count { new_cents[i] == cents[i] }
  claim new_cents[count] == 0 and new_cents[count + 1] == cents[count]

  prove every i, day in days { weight_in(terms, new_days[i]) == weight_in(terms, day) }
  prove every i in 0..=count { new_owed[new_place(i, count)] == owed[i] } by {
    absence_keeps_dues(terms, days, new_days, count, i)
  }

  absence_keeps_rounding(amount, owed, cents, new_owed, new_cents, count)
}

proof fn moving_in_only_adds(
  before: House,
  after: House,
  newcomer: Person,
  room: Room,
  span: Span,
  last: Day,
) {
  require before.is_sound() and newcomer.id == unsaved and last < span.first
  require room.id == unsaved or before.rooms.has(room)
  require identical(changed(before, :move_in(newcomer, room, span)), some(after))
  claim has_newcomer_after(last, before, after)
  claim has_same_rooms_until(last, before, after)
  claim after.empty_room_rule == before.empty_room_rule

  rooms_are_distinct(before)
  prove every it in before.people { it.id < before.next_id }
  rooms_have_old_ids(before)
}
