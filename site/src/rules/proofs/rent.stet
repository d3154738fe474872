part of rent

proof fn room_charges_housemate(terms: Terms, room: Room, roll: [Presence], at: Size) {
  require at < roll.size

  spec owed = due_for_room(terms, room, roll, at)
  claim 0 <= owed <= rent_of(room, terms)
  claim if is_held_alone(room, roll, at) { owed == rent_of(room, terms) }
  claim may_owe_for(room, terms, roll, roll[at]) or owed == 0

  portion_is_within_total(rent_of(room, terms), one_per_holder(room, roll), at)
  portion_is_within_total(rent_of(room, terms), one_per_tenant(roll), at)
  prove is_empty(room, roll) == (one_per_holder(room, roll).sum() == 0)
  prove if is_held_alone(room, roll, at) { one_per_holder(room, roll).sum() == 1 }
}

proof fn room_charges_landlord(terms: Terms, room: Room, roll: [Presence]) {
  require any it in roll { it.is_tenant }
  claim due_for_room(terms, room, roll, roll.size)
    == if terms.rule == :landlord_pays and is_empty(room, roll) { rent_of(room, terms) } else { 0 }

  prove is_empty(room, roll) == (one_per_holder(room, roll).sum() == 0)
  prove one_per_tenant(roll).sum() > 0
}
