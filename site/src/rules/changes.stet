// The changes that can be made to a house.
import ./days { Day, Span }
import ./house { Bill, Currency, EmptyRoomRule, House, Id, Person, Repayment, Room, Stay, unsaved }
import ./own_rooms { room_moved_by, rooms_removed_with }

part proofs/changes

// A `put` replaces the thing that has the same id, or else adds it.
pub type Change =
  | put_person(Person)
  | put_room(Room)
  | put_stay(Stay)
  | put_bill(Bill)
  | put_repayment(Repayment)
  | move_in(person: Person, room: Room, span: Span)
  | change_rooms(tenancy: Stay, room: Id, day: Day)
  | set_span(id: Id, span: Span)
  | set_empty_room_rule(EmptyRoomRule)
  | set_details(name: Text, currency: Currency)
  | remove(Id)
  | replace(House)

// Returns none if the change can't be made, as when it names a housemate who isn't there.
pub fn changed(house: House, change: Change) -> House? {
  claim never panics
  claim if result is some(after) { after.is_sound() }
  claim if change is :set_span(_, _) and house.is_sound() { result is not none }
  claim if change is :set_span(id, span) and result is some(after) {
    is_span_set(house, after, id, span)
  }

  var next = house
  match change {
    :put_person(person) => put_person(edit next, person)
    :put_room(room) => put_room(edit next, room)
    :put_stay(stay) => put_stay(edit next, stay)
    :put_bill(bill) => put_bill(edit next, bill)
    :put_repayment(repayment) => put_repayment(edit next, repayment)
    :move_in(newcomer, room, span) => move_in(edit next, newcomer, room, span)
    :change_rooms(tenancy, room, day) => {
      if not can_change_rooms(tenancy, day) { return none }
      change_rooms(edit next, tenancy, room, day)
    }
    :set_span(id, span) => {
      set_span(edit next, id, span)
      proof dates_keep_it_sound(house, next, id, span)
    }
    :set_empty_room_rule(rule) => next.empty_room_rule = rule
    // Someone who renames the example has made it their own.
    :set_details(name, currency) => next = House { ..next, name, currency, is_example: false }
    :remove(id) => remove(edit next, id)
    :replace(other) => next = other
  }

  if next.is_sound() { next } else { none }
}

// Returns the id that the item is put under, which is the next one if `given` is `unsaved`.
fn put<T>(
  edit items: List<T>,
  edit next_id: Id,
  given: Id,
  id_of: fn(T) -> Id,
  with_id: fn(Id) -> T,
) -> ignorable Id {
  id = if given == unsaved { next_id } else { given }

  // A house that reaches the last id isn't sound, so its change is refused.
  if given == unsaved { next_id = next_id.saturating_add(1) }
  item = with_id(id)
  if items.find_where(it => id_of(it) == id) is some(at) {
    items[at] = item
  } else {
    items.push(item)
  }

  id
}

fn put_person(edit house: House, person: Person) -> ignorable Id {
  put(edit house.people, edit house.next_id, person.id, it => it.id, id => Person { ..person, id })
}

fn put_room(edit house: House, room: Room) -> ignorable Id {
  put(edit house.rooms, edit house.next_id, room.id, it => it.id, id => Room { ..room, id })
}

fn put_stay(edit house: House, stay: Stay) {
  if room_moved_by(house, stay) is some(room) { put_room(edit house, room) }
  put(edit house.stays, edit house.next_id, stay.id, it => it.id, id => Stay { ..stay, id })
}

fn put_bill(edit house: House, bill: Bill) {
  put(edit house.bills, edit house.next_id, bill.id, it => it.id, id => Bill { ..bill, id })
}

fn put_repayment(edit house: House, paid: Repayment) {
  put(
    edit house.repayments,
    edit house.next_id,
    paid.id,
    it => it.id,
    id => Repayment { ..paid, id },
  )
}

// A room that's new starts on their first day, which makes it their own.
fn move_in(edit house: House, newcomer: Person, their_room: Room, span: Span) {
  person = put_person(edit house, newcomer)
  dates = if their_room.id == unsaved { Span.onward(span.first) } else { their_room.span }
  room = put_room(edit house, Room { ..their_room, span: dates })
  put_stay(edit house, Stay { id: unsaved, kind: :tenancy, person, room, span })
}

fn can_change_rooms(tenancy: Stay, day: Day) -> Bool {
  tenancy.kind == :tenancy and tenancy.span.first < day <= tenancy.span.last
}

// The tenancy is as its form had it, so this saves any other edit to it too.
fn change_rooms(edit house: House, tenancy: Stay, room: Id, day: Day) {
  require can_change_rooms(tenancy, day)

  put_stay(edit house, Stay { ..tenancy, span: Span { ..tenancy.span, last: day - 1 } })
  put_stay(edit house, Stay {
    ..tenancy,
    id: unsaved,
    room,
    span: Span { ..tenancy.span, first: day },
  })
}

// The stay or the bill with this id has the new span, and nothing else is different.
pub spec fn is_span_set(before: House, after: House, id: Id, span: Span) -> Bool {
  identical(after, House { ..before, stays: after.stays, bills: after.bills })
    and after.stays.size == before.stays.size
    and after.bills.size == before.bills.size
    and (every i, it in before.stays {
      identical(after.stays[i], if it.id == id { Stay { ..it, span } } else { it })
    })
    and (every i, it in before.bills {
      identical(after.bills[i], if it.id == id { Bill { ..it, span } } else { it })
    })
}

fn set_span(edit house: House, id: Id, span: Span) {
  claim is_span_set(old house, house, id, span)

  for edit stay in house.stays {
    if stay.id == id { stay.span = span }
  }

  for edit bill in house.bills {
    if bill.id == id { bill.span = span }
  }
}

// A housemate or a room takes along whatever names it, except that a bill only loses the name. A
// housemate takes their own rooms too.
fn remove(edit house: House, id: Id) {
  own_rooms = rooms_removed_with(house, id)
  house.people.retain(person => person.id != id)
  house.rooms.retain(room => room.id != id and not own_rooms.has(room))
  house.stays.retain(stay => stay.id != id and stay.person != id and stay.room != id)
  house.bills.retain(bill => bill.id != id)
  house.repayments.retain(
    it => it.id != id and it.from != :housemate(id) and it.to != :housemate(id)
  )
  for edit bill in house.bills {
    if bill.paid_by == id { bill.paid_by = none }
    bill.left_out.retain(person => person != id)
  }
}
