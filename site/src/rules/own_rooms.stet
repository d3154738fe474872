// A room is someone's own while it has just one tenancy, and both have the same first day. One
// whose first day is blank is nobody's. An own room is removed with its tenant, and its first day
// follows theirs when the tenancy is edited, though not when it's dragged.
import ./days { Span, earliest_day }
import ./house { House, Id, Room, Stay }

fn is_own(house: House, room: Room, tenancy: Stay) -> Bool {
  tenancy.room == room.id
    and tenancy.span.first == room.span.first
    and room.span.first != earliest_day
    and house.stays.all(it => it.room != room.id or it.id == tenancy.id)
}

pub fn rooms_removed_with(house: House, person: Id) -> List<Room> {
  house.rooms.filter(room => house.stays.any(it => it.person == person and is_own(house, room, it)))
}

// The own room whose first day follows this edit of its tenancy, as the room will then be. Its last
// day only moves if it would come before the first. A stay that's new isn't an edit, and moves
// none.
pub fn room_moved_by(house: House, edited: Stay) -> Room? {
  (saved, room) = (try house.stay(edited.id), try house.room(try edited.room))
  first = edited.span.first
  if first == saved.span.first or not is_own(house, room, saved) { return none }
  Room { ..room, span: Span { first, last: max(first, room.span.last) } }
}
