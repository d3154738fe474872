// README.md's table of rules, as formulas. They never run, and the code is proved to match them.
// A payer is a position in the roll, and the landlord comes after the last.
import ../daily { Terms }
import ../house { EmptyRoomRule, Room, Spread }
import ../meter { Period, used_in }
import ../presence { Presence }
import ../stretches { Stretch }

part proofs/due

// What each of this many payers owes for all of these days.
pub spec fn dues(terms: Terms, stretches: [Stretch], payer_count: Int) -> [Int] {
  range_list(0, payer_count).map(payer => due_over(terms, stretches, payer))
}

pub spec fn due_over(terms: Terms, stretches: [Stretch], payer: Int) -> Int {
  stretches.sum(it => due_in(terms, it, payer))
}

pub spec fn due_in(terms: Terms, stretch: Stretch, payer: Int) -> Int {
  due(terms, stretch.rooms, stretch.roll, payer) * weight_in(terms, stretch)
}

pub spec fn weight_over(terms: Terms, stretches: [Stretch]) -> Int {
  stretches.sum(it => weight_in(terms, it))
}

pub spec fn weight_in(terms: Terms, stretch: Stretch) -> Int {
  weight_of_day(terms, stretch) * (stretch.span.last - stretch.span.first + 1)
}

// What each of a stretch's days weighs. Only those of usage can differ.
pub spec fn weight_of_day(terms: Terms, stretch: Stretch) -> Int {
  if terms.kind != :usage { return 1 }
  rate_of(terms, stretch.period) * weight_of_night(terms.spread, stretch.roll)
}

pub spec fn rate_of(terms: Terms, period: Int) -> Int {
  if 0 <= period < terms.rates.size { terms.rates[period].value() } else { 0 }
}

// What the nights of one period weigh together, among these single days.
pub spec fn nights_in(spread: Spread, days: [Stretch], period: Int) -> Int {
  days.sum(it => if it.period == period { weight_of_night(spread, it.roll) } else { 0 })
}

// The nights of each period weigh just its units' part of them all.
pub spec fn goes_by_units(terms: Terms, days: [Stretch], periods: [Period]) -> Bool {
  used_in(periods) > 0 and weight_over(terms, days) > 0 and every at, it in periods {
    nights = nights_in(terms.spread, days, at)
    nights > 0
      and rate_of(terms, at) * nights * used_in(periods) == it.used * weight_over(terms, days)
  }
}

pub spec fn weight_of_period(terms: Terms, stretches: [Stretch], period: Int) -> Int {
  stretches.sum(it => if it.period == period { weight_in(terms, it) } else { 0 })
}

pub spec fn weight_of_night(spread: Spread, roll: [Presence]) -> Int {
  if spread == :by_sleepers and head_counts(roll).sum() > 0 { head_counts(roll).sum() } else { 1 }
}

// The parts of one day that a payer owes, where these are the rooms that count.
pub spec fn due(terms: Terms, rooms: [Room], roll: [Presence], payer: Int) -> Int {
  opaque
  unit = terms.unit.value()
  match terms.kind {
    :rent if rooms.is_empty() => if payer == roll.size { unit } else { 0 }
    :rent => rooms.sum(room => due_for_room(terms.rule, rate_for(unit, rooms), room, roll, payer))
    :usage if head_counts(roll).sum() > 0 => portion(unit, head_counts(roll), payer)
    else => portion(unit, one_per_tenant(roll), payer)
  }
}

// The parts of a day's rent that go with each point of a room's size.
pub spec fn rate_for(unit: Int, rooms: [Room]) -> Int {
  if size_of(rooms) > 0 { unit / size_of(rooms) } else { 0 }
}

pub spec fn size_of(rooms: [Room]) -> Int { rooms.sum(room => room.size) }

pub spec fn due_for_room(
  rule: EmptyRoomRule,
  rate: Int,
  room: Room,
  roll: [Presence],
  payer: Int,
) -> Int {
  rent = rate * room.size
  if one_per_holder(room, roll).sum() > 0 {
    return portion(rent, one_per_holder(room, roll), payer)
  }

  match rule {
    :tenants_pay => portion(rent, one_per_tenant(roll), payer)
    :landlord_pays => if payer == roll.size { rent } else { 0 }
  }
}

// The housemates share the total by their heads. If none has any, it all goes to the landlord.
pub spec fn portion(total: Int, heads: [Size], payer: Int) -> Int {
  if heads.sum() > 0 { return total / heads.sum() * (heads.get(payer) else 0) }
  if payer == heads.size { total } else { 0 }
}

pub spec fn head_counts(roll: [Presence]) -> [Size] { roll.map(it => it.sleepers()) }

pub spec fn one_per_tenant(roll: [Presence]) -> [Size] {
  roll.map(it => Size(if it.is_tenant { 1 } else { 0 }))
}

pub spec fn one_per_holder(room: Room, roll: [Presence]) -> [Size] {
  roll.map(it => Size(if it.rooms.has(room.id) { 1 } else { 0 }))
}

// The most who could share anything on this day, whoever is away.
pub spec fn crowd_in(roll: [Presence]) -> Int {
  roll.sum(it => it.guests + if it.is_tenant { 1 } else { 0 })
}

pub spec fn can_be_shared(unit: Int, crowd: Int) -> Bool {
  unit > 0 and every count in 1..=crowd { unit % count == 0 }
}

// A day of this many parts leaves nothing over, among its rooms and then among its people.
pub spec fn divides_exactly(unit: Int, rooms: [Room], roll: [Presence]) -> Bool {
  can_be_shared(unit, crowd_in(roll))
    and (size_of(rooms) == 0
      or (unit % size_of(rooms) == 0 and can_be_shared(rate_for(unit, rooms), crowd_in(roll))))
}
