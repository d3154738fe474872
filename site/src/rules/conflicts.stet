// Another tab may change the house between someone's looking at it and their saving a change.
import ./changes { Change }
import ./house { Bill, House, Id, Stay }
import ./own_rooms { room_moved_by }

// Whether a change that was made while looking at `seen` relies on something that's different now.
pub fn is_stale(change: Change, seen: House, newest: House) -> Bool {
  // With only one tab, nothing is ever refused.
  claim if seen == newest { not result }

  match change {
    :put_person(person) => has_changed(person.id, seen, newest)
    :put_room(room) | :move_in(_, room, _) => has_changed(room.id, seen, newest)
    :put_stay(stay) => is_stay_stale(stay, seen, newest)
    :put_bill(bill) => is_bill_stale(bill, seen, newest)
    :change_rooms(tenancy, room, _) =>
      is_stay_stale(tenancy, seen, newest) or has_changed(room, seen, newest)
    :set_span(id, _) => has_changed(id, seen, newest)
    :set_empty_room_rule(_) => false
    :set_details(_, _) => seen.name != newest.name or seen.currency != newest.currency
    // A repayment's amount comes from the whole house, and the others may take anything with them.
    :put_repayment(_) | :remove(_) | :replace(_) => seen != newest
  }
}

// Whether a room moves with its tenancy depends on its other tenancies, which the stay doesn't
// name.
fn is_stay_stale(stay: Stay, seen: House, newest: House) -> Bool {
  has_changed(stay.id, seen, newest)
    or has_changed(stay.person, seen, newest)
    or (stay.room is some(room) and has_changed(room, seen, newest))
    or room_moved_by(seen, stay) != room_moved_by(newest, stay)
}

fn is_bill_stale(bill: Bill, seen: House, newest: House) -> Bool {
  has_changed(bill.id, seen, newest)
    or (bill.paid_by is some(person) and has_changed(person, seen, newest))
    or bill.left_out.any(person => has_changed(person, seen, newest))
}

// Undo and a new house give ids out again, so something that differs at all may be another thing.
fn has_changed(id: Id, seen: House, newest: House) -> Bool {
  seen.people.any(it => it.id == id and not newest.people.has(it))
    or seen.rooms.any(it => it.id == id and not newest.rooms.has(it))
    or seen.stays.any(it => it.id == id and not newest.stays.has(it))
    or seen.bills.any(it => it.id == id and not newest.bills.has(it))
}
