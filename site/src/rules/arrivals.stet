// What's added from a given day leaves earlier bills alone. These compare two houses, down to the
// rounded cent.
import ./changes { changed }
import ./days { Span }
import ./fairness { can_split }
import ./house { Bill, House, Person, Room, unsaved }
import ./split { split }

// Whether their room is new or not, a newcomer owes nothing of a bill that ended before they came,
// and everyone else owes what they did. The last share is the landlord's.
pub proof fn a_newcomer_leaves_earlier_bills_alone(
  before: House,
  after: House,
  newcomer: Person,
  room: Room,
  span: Span,
  bill: Bill,
) {
  require before.is_sound() and newcomer.id == unsaved
  require room.id == unsaved or before.rooms.has(room)
  require identical(changed(before, :move_in(newcomer, room, span)), some(after))
  require bill.span.last < span.first and can_split(before, bill) and can_split(after, bill)

  spec (cents, new_cents) = (split(before, bill).cents(), split(after, bill).cents())
  spec count = before.people.size
  claim every i in 0..count { new_cents[i] == cents[i] }
  claim new_cents[count] == 0 and new_cents[count + 1] == cents[count]
}

pub proof fn a_new_room_leaves_earlier_bills_alone(
  before: House,
  after: House,
  room: Room,
  bill: Bill,
) {
  require before.is_sound() and room.id == unsaved
  require identical(changed(before, :put_room(room)), some(after))
  require bill.span.last < room.span.first and can_split(before, bill) and can_split(after, bill)
  claim split(after, bill).cents() == split(before, bill).cents()
}
