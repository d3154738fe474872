// What a day's rent must never do to anyone. These don't use the formulas in due.stet, so a mistake
// that got into both the formulas and the code would still be caught.
import ../daily { Terms, charge_day }
import ../house { Room }
import ../presence { Presence }
import ./due {
  divides_exactly, due, due_for_room, one_per_holder, one_per_tenant, portion_is_within_total,
  rate_for,
}

part proofs/rent_by_room

pub spec fn is_rent_day(terms: Terms, rooms: [Room], roll: [Presence]) -> Bool {
  terms.kind == :rent
    and not rooms.is_empty()
    and divides_exactly(terms.unit.value(), rooms, roll)
    and charge_day(terms, rooms, roll) returns _
}

// A room's part of the day, among the rooms that count.
pub spec fn rent_of(room: Room, rooms: [Room], terms: Terms) -> Int {
  whole = rooms.sum(it => it.size)
  if whole > 0 { terms.unit.value() / whole * room.size } else { 0 }
}

pub spec fn is_empty(room: Room, roll: [Presence]) -> Bool {
  every it in roll { not it.rooms.has(room.id) }
}

pub spec fn is_held_alone(room: Room, roll: [Presence], at: Size) -> Bool {
  every i, it in roll { it.rooms.has(room.id) == (i == at) }
}

// Nobody else pays for a room that a housemate has to themselves.
pub proof fn each_pays_for_their_own_rooms(
  terms: Terms,
  rooms: [Room],
  roll: [Presence],
  at: Size,
) {
  require is_rent_day(terms, rooms, roll) and at < roll.size
  claim charge_day(terms, rooms, roll)[at].value()
    >= rooms.sum(room => if is_held_alone(room, roll, at) {
      rent_of(room, rooms, terms)
    } else {
      0
    })

  rate = rate_for(terms.unit.value(), rooms)
  prove every room in rooms {
    due_for_room(terms.rule, rate, room, roll, at)
      >= if is_held_alone(room, roll, at) { rent_of(room, rooms, terms) } else { 0 }
  } by {
    room_charges_housemate(terms, rooms, room, roll, at)
  }
}

// A housemate only pays toward the rooms that they hold, and the empty ones if that's the rule.
pub proof fn nobody_pays_for_others_rooms(terms: Terms, rooms: [Room], roll: [Presence], at: Size) {
  require is_rent_day(terms, rooms, roll) and at < roll.size
  claim charge_day(terms, rooms, roll)[at].value()
    <= rooms.sum(room => if may_owe_for(room, terms, roll, roll[at]) {
      rent_of(room, rooms, terms)
    } else {
      0
    })

  rate = rate_for(terms.unit.value(), rooms)
  prove every room in rooms {
    due_for_room(terms.rule, rate, room, roll, at)
      <= if may_owe_for(room, terms, roll, roll[at]) { rent_of(room, rooms, terms) } else { 0 }
  } by {
    // No room charges them more than its rent, or anything unless they may owe for it.
    room_charges_housemate(terms, rooms, room, roll, at)
  }
}

pub spec fn may_owe_for(room: Room, terms: Terms, roll: [Presence], housemate: Presence) -> Bool {
  housemate.rooms.has(room.id) or (terms.rule == :tenants_pay and is_empty(room, roll))
}

// While anyone lives here, the landlord pays for just the empty rooms, and only if that's the rule.
pub proof fn landlord_pays_by_the_rule(terms: Terms, rooms: [Room], roll: [Presence]) {
  require is_rent_day(terms, rooms, roll) and any it in roll { it.is_tenant }
  claim charge_day(terms, rooms, roll)[roll.size].value()
    == rooms.sum(room => if terms.rule == :landlord_pays and is_empty(room, roll) {
      rent_of(room, rooms, terms)
    } else {
      0
    })

  rate = rate_for(terms.unit.value(), rooms)
  prove every room in rooms {
    due_for_room(terms.rule, rate, room, roll, roll.size)
      == if terms.rule == :landlord_pays and is_empty(room, roll) {
        rent_of(room, rooms, terms)
      } else {
        0
      }
  }
}
