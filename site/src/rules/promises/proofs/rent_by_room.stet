part of rent_by_room

proof fn room_charges_housemate(
  terms: Terms,
  rooms: [Room],
  room: Room,
  roll: [Presence],
  at: Size,
) {
  require at < roll.size

  spec owed = due_for_room(terms.rule, rate_for(terms.unit.value(), rooms), room, roll, at)
  claim 0 <= owed <= rent_of(room, rooms, terms)
  claim if is_held_alone(room, roll, at) { owed == rent_of(room, rooms, terms) }
  claim may_owe_for(room, terms, roll, roll[at]) or owed == 0

  // No holder's portion is more than the room's rent.
  portion_is_within_total(rent_of(room, rooms, terms), one_per_holder(room, roll), at)

  // A sole holder's portion is all of it.
  prove if is_held_alone(room, roll, at) { one_per_holder(room, roll).sum() == 1 }
}
