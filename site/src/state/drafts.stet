// The values that a form starts with, including every day and room that's suggested. What hasn't
// been chosen yet is none.
import ../rules/days { Day, Span, nearest_day }
import ../rules/entries { TypedMeter }
import ../rules/house { Amount, Bill, BillKind, Id, Room, Spread, Stay, StayKind, unsaved }
import ./store
import ./viewport

// A stay that may not have a room yet, even if it's a tenancy.
pub data StayDraft {
  id: Id = unsaved,
  kind: StayKind,
  person: Id,
  span: Span,
  room: Id? = none,
  label: Text = "",
}

pub fn of_stay(take stay: Stay) -> StayDraft {
  Stay { id, kind, person, span, room, label } = take stay
  StayDraft { id, kind, person, span, room, label }
}

// A span that's drawn is most likely a trip if they live here at the time, and otherwise a tenancy.
pub fn drawn_stay(person: Id, span: Span) -> StayDraft {
  lives_here = store.saved.stays.any(
    it => it.person == person and it.kind == :tenancy and it.span.overlap(span) is not none
  )
  if lives_here or store.saved.rooms.is_empty() { return StayDraft { kind: :trip, person, span } }
  StayDraft { kind: :tenancy, person, span, room: room_for_drawn_tenancy(span.first) }
}

// An empty room is best, but a shared one will do. It's none if every room is outside its dates.
fn room_for_drawn_tenancy(first_day: Day) -> Id? {
  store.saved.rooms.first_where(room => store.saved.stands_empty(room, first_day))?.id
    else store.saved.rooms.first_where(room => room.span.has(first_day))?.id
}

// A long weekend, as near to today as the calendar shows.
pub fn new_trip(person: Id) -> StayDraft {
  first = viewport.nearest_in_view(store.today)
  StayDraft { kind: :trip, person, span: Span { first, last: nearest_day(first + 2) } }
}

pub fn room_change_day() -> Day { store.today }

// An earlier day could change bills that have been settled.
pub fn newcomer_first_day() -> Day {
  if store.saved.bills.is_empty() { viewport.days.first } else { store.today }
}

// Only a room that's empty on the last day in view will do. With none, they're offered a new one.
pub fn room_for_newcomer(first_day: Int) -> Id? {
  store.saved.rooms.first_where(
    room => room.span.has(first_day) and store.saved.stands_empty(room, viewport.days.last)
  )?.id
}

// A new room starts today, if there's any rent that it could otherwise change.
pub fn new_room() -> Room {
  var room = store.saved.typical_room("")
  if store.saved.has_rent() { room.span = Span.onward(store.today) }
  room
}

// A bill that may not have an amount yet.
pub data BillDraft {
  id: Id = unsaved,
  kind: BillKind,
  name: Text = "",
  amount: Amount? = none,
  span: Span,
  paid_by: Id? = none,
  standing_part: Amount? = none,
  spread: Spread = :by_day,
  meter: TypedMeter = TypedMeter {},
  left_out: List<Id> = [],
}

pub fn of_bill(take bill: Bill) -> BillDraft {
  Bill { id, kind, name, amount, span, paid_by, standing_part, spread, meter, left_out } = take bill
  typed = meter.map(it => TypedMeter.of_meter(it)) else TypedMeter {}
  BillDraft { id, kind, name, amount, span, paid_by, standing_part, spread, meter: typed, left_out }
}

pub fn drawn_bill(kind: BillKind, span: Span) -> BillDraft {
  BillDraft { kind, span, name: if kind == :rent { "Rent" } else { "" } }
}

pub fn new_bill() -> BillDraft { BillDraft { kind: :usage, span: viewport.last_month } }

// The next bill's meter opens where this one's closed.
pub fn repeated_bill(bill: Bill) -> BillDraft {
  draft = of_bill(bill)
  meter = TypedMeter { opening: draft.meter.closing }
  BillDraft { ..draft, id: unsaved, span: bill.span.following(), meter }
}
