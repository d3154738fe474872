// What's added from a given day leaves earlier bills alone. These compare two houses, down to the
// rounded cent.
import ../apportion { is_apportioned, is_even_handed, less_weight_is_no_more, shortfall }
import ../changes { changed }
import ../daily { Terms }
import ../days { Day, Span }
import ../house {
  Bill, BillKind, EmptyRoomRule, House, Id, Person, Room, Spread, Stay, total_size, unsaved,
}
import ../presence { Presence, counted_rooms, roll_call, stays_on }
import ../split { a_share_is_its_parts, can_split, largest_crowd, split, terms_for }
import ../stretches { Stretch, days_of, periods_are_the_same }
import ../weights { nights_by_period }
import ./due {
  crowd_in, divides_exactly, due, due_for_room, due_in, due_over, dues, head_counts, one_per_holder,
  one_per_tenant, portion, rate_for, nights_in, weight_in, weight_of_night, weight_over,
}

part proofs/arrivals

// Whether their room is new or not, a newcomer owes nothing of a bill that ended before they came,
// and everyone else owes what they did. The last share is the landlord's.
pub proof fn a_newcomer_leaves_earlier_bills_alone(
  before: House,
  after: House,
  newcomer: Person,
  room: Room,
  span: Span,
  bill: Bill,
) {
  require before.is_sound() and newcomer.id == unsaved
  require room.id == unsaved or before.rooms.has(room)
  require identical(changed(before, :move_in(newcomer, room, span)), some(after))
  require bill.span.last < span.first and can_split(before, bill) and can_split(after, bill)

  spec (cents, new_cents) = (split(before, bill).cents(), split(after, bill).cents())
  spec count = before.people.size
  claim every i in 0..count { new_cents[i] == cents[i] }
  claim new_cents[count] == 0 and new_cents[count + 1] == cents[count]

  moving_in_only_adds(before, after, newcomer, room, span, bill.span.last)
  newcomer_is_absent_throughout(before, after, bill)
  absence_keeps_cents(before, after, bill)
}

pub proof fn a_new_room_leaves_earlier_bills_alone(
  before: House,
  after: House,
  room: Room,
  bill: Bill,
) {
  require before.is_sound() and room.id == unsaved
  require identical(changed(before, :put_room(room)), some(after))
  require bill.span.last < room.span.first and can_split(before, bill) and can_split(after, bill)
  claim split(after, bill).cents() == split(before, bill).cents()

  rooms_have_old_ids(before)
  prove identical(after.rooms, before.rooms + [Room { ..room, id: before.next_id }])

  days = days_of(before, bill)
  new_days = days_of(after, bill)
  periods_are_the_same(before, bill, after, bill)
  prove every i in 0..days.size { identical(days[i], new_days[i]) } by {
    same_rooms_count(before, after, bill.kind, bill.left_out, days[i].span.first, new_days[i].roll)
  }

  prove identical(days, new_days)
  same_days_split_alike(before, after, bill)
}
