// Another tab may change the house between someone's looking at it and their saving a change.
import ./changes { Change }
import ./house { House, Id }

// Whether a change that was made while looking at `seen` relies on something that's different now.
pub fn is_stale(change: Change, seen: House, newest: House) -> Bool {
  // With only one tab, nothing is ever refused.
  claim if seen == newest { not result }

  // Whether a room moves with its tenancy depends on its other tenancies, which aren't named.
  if change is :put_stay(stay) | :change_rooms(stay, _, _)
      and seen.room_moved_by(stay) != newest.room_moved_by(stay) {
    return true
  }

  named: List<Id?> = match change {
    :put_person(person) => [person.id]
    :put_room(room) | :move_in(_, room, _) => [room.id]
    :put_stay(stay) => [stay.id, stay.person, stay.room]
    :put_bill(bill) => [some(bill.id), bill.paid_by] + bill.left_out.map(id => some(id))
    :change_rooms(tenancy, room, _) => [tenancy.id, tenancy.person, tenancy.room, room]
    :set_span(id, _) => [id]
    :set_empty_room_rule(_) => []
    :set_details(_, _) => return seen.name != newest.name or seen.currency != newest.currency
    // A repayment's amount comes from the whole house, and the others may take anything with them.
    :put_repayment(_) | :remove(_) | :replace(_) => return seen != newest
  }

  named.any(it => it is some(id) and has_changed(id, seen, newest))
}

// Undo and a new house give ids out again, so something that differs at all may be another thing.
fn has_changed(id: Id, seen: House, newest: House) -> Bool {
  seen.people.any(it => it.id == id and not newest.people.has(it))
    or seen.rooms.any(it => it.id == id and not newest.rooms.has(it))
    or seen.stays.any(it => it.id == id and not newest.stays.has(it))
    or seen.bills.any(it => it.id == id and not newest.bills.has(it))
}
